// A letter that came as a link.
import icons
import ../rules/link
import ./masthead { Masthead }
import ./play { Play }

pub view ReceivedScreen(fragment: Str) {
  live opened = link.unseal(fragment)

  if @opened is some(puzzle) {
    sender = puzzle.letter.name.trim()
    <Play
      puzzle={puzzle}
      name={fragment}
      title={if sender.is_empty() { "A Letter for You" } else { "From {sender}" }}
      tip="Someone had more to say. Drag each postscript onto the paper so that it touches the passage in its color, and reshape or turn it until they all fit."
      picture={icons.feather}
    >
      <p>"You found room for every word."</p>
      <a class="button primary" href="#write">"Write back"</a>
    </Play>
  } else {
    <div class="screen dark">
      <title>"Room for a Postscript"</title>
      <Masthead/>
      <main class="flow narrow">
        <h2>"This letter was damaged in the post"</h2>
        <p>
          "Its link may have been cut short. Ask whoever sent it for the whole link, or try one of the letters above."
        </p>
      </main>
    </div>
  }
}
