// What the page says about a postscript.
import ./hints { Hint }
import ./layout { Standing }
import ./letter { Letter, label }

// What a postscript has to touch, as in: “The goat is well.” or: the PPS
pub fn subject_of(written: Letter, index: Int) -> Text {
  match written.postscripts[index].subject {
    :passage(number) => "“{written.passages()[number]}”"
    :postscript(number) => "the {label(number)}"
  }
}

pub table summary(standing: Standing) -> Str {
  :waiting     => "On the desk"
  :off_paper   => "Off the edge"
  :overlapping => "Overlapping"
  :astray      => "Not touching"
  :settled     => "In place"
}

pub fn advice(written: Letter, index: Int, standing: Standing) -> Text {
  name = "The {label(index)}"
  match standing {
    :waiting => "{name} is still on the desk."
    :off_paper => "{name} runs off the paper. Try another width, or turn it."
    :overlapping => "{name} is on top of something. Move it, reshape it or turn it."
    :astray => "{name} has to touch {subject_of(written, index)} along an edge."
    :settled => "{name} is in place."
  }
}

pub fn suggestion(hint: Hint) -> Text {
  name = "The {label(hint.piece)}"
  if hint.is_a_rethink {
    "{name} may be in the others' way. Try it in the dotted outline."
  } else {
    "{name} could go in the dotted outline."
  }
}
