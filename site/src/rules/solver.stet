// Searches for a layout that fits. Nothing here is trusted: `layout.fits` judges what it finds.
//
// The postscripts jostle. They're all put down, overlapping if need be, and then each that's in
// trouble moves to wherever the trouble costs least. A cell costs more each time that it's fought
// over, so a quarrel that can't be settled in one place is pushed somewhere else.
import ./grid { Placement }
import ./layout { Layout }
import ./options { Mask, Option, options_for }
import ./sheet { Sheet, most_columns }

// A postscript that has to touch another, and what it costs for the two to be apart.
data Bond { piece: Int, subject: Int, cost: Int = 1 }

type Jostle {
  options: List<List<Option>>,
  // The number of the option that each postscript has now.
  chosen: List<Int>,
  // What it costs to overlap in each cell, row by row.
  costs: List<Int>,
  bonds: List<Bond>,
}

// Finds places for the postscripts that `fixed` leaves on the desk. The others have to be on the
// paper and clear of the letter. It gives up once it has looked at about `effort` options.
pub fn solve(sheet: Sheet, fixed: [Placement?], effort: Int) -> Layout? {
  var jostle = try Jostle.start(sheet, fixed), spent = 0
  while spent < effort {
    var is_calm = true
    for piece in 0..fixed.size {
      if not jostle.raise_costs(piece) { continue }
      is_calm = false
      jostle.move_to_cheapest(piece)
      spent += jostle.options[piece].size + cost_of_a_move
    }

    if is_calm {
      return List.filled_by(fixed.size, piece => some(jostle.current(piece).placement))
    }
  }

  none
}

// A move takes about as long as looking at this many options.
const cost_of_a_move = 100

// Returns none if some postscript has nowhere to go, even by itself.
fn Jostle.start(sheet: Sheet, fixed: [Placement?]) -> Jostle? {
  var options = List<List<Option>>(), bonds = List<Bond>()
  for i, piece in sheet.pieces {
    options.push(match fixed[i] {
      some(placement) => [Option.of(piece, placement)]
      none => options_for(sheet, piece)
    })

    if options[i].is_empty() { return none }
    if piece.subject is :postscript(subject) { bonds.push(Bond { piece: i, subject }) }
  }

  costs = List.filled(sheet.area.height * most_columns, 1)
  Jostle { options, chosen: List.filled(fixed.size, 0), costs, bonds }
}

fn Jostle.current(self, piece: Int) -> read Option { @options[piece][@chosen[piece]] }

// The cells that all the other postscripts cover, row by row from the top of the sheet.
fn Jostle.others(self, piece: Int) -> List<u32> {
  var rows = List.filled(@costs.size / most_columns, u32(0))
  for other in 0..@options.size {
    if other == piece { continue }
    mask = @current(other).mask
    for i, row in mask.rows { rows[mask.top + i] |= row }
  }

  rows
}

// Makes whatever is wrong with this postscript cost more, and returns whether anything is.
fn Jostle.raise_costs(edit self, piece: Int) -> Bool {
  mask = @current(piece).mask
  others = @others(piece)
  var is_in_trouble = false
  for i, row in mask.rows {
    var shared = row & others[mask.top + i]
    while shared != 0 {
      @costs[(mask.top + i) * most_columns + shared.trailing_zeros()] += 1
      shared &= shared - 1
      is_in_trouble = true
    }
  }

  for i in 0..@bonds.size {
    partner = @bonds[i].partner_of(piece) else continue
    if mask.meets(@current(partner).mask.halo()) { continue }
    @bonds[i].cost += 1
    is_in_trouble = true
  }

  is_in_trouble
}

fn Bond.partner_of(self, piece: Int) -> Int? {
  if piece == @piece { @subject } else if piece == @subject { @piece } else { none }
}

fn Jostle.move_to_cheapest(edit self, piece: Int) {
  others = @others(piece)
  reaches = @bonds.filter_map(bond => (@current(try bond.partner_of(piece)).mask.halo(), bond.cost))
  var cheapest = 0, least = Int(u32.max_value())
  for number, option in @options[piece] {
    var cost = @overlap_cost(option.mask, others, least)
    if cost >= least { continue }
    cost += reaches.sum(((halo, price)) => if option.mask.meets(halo) { 0 } else { price })
    if cost < least { (cheapest, least) = (number, cost) }
  }

  @chosen[piece] = cheapest
}

// It stops counting once the cost has reached `limit`.
fn Jostle.overlap_cost(self, mask: Mask, others: [u32], limit: Int) -> Int {
  var cost = 0
  for i, row in mask.rows {
    var shared = row & others[mask.top + i]
    while shared != 0 {
      cost += @costs[(mask.top + i) * most_columns + shared.trailing_zeros()]
      if cost >= limit { return cost }
      shared &= shared - 1
    }
  }

  cost
}
