// Searches for a layout that fits. Nothing here is trusted: `layout.fits` judges what it finds.
import ./grid { Placement }
import ./layout { Layout }
import ./letter { Subject }
import ./options { Option, options_for }
import ./sheet { Sheet }

// A postscript that has yet to be placed, and the numbers of the options that are still open to it.
data Pending { piece: Int, open: List<Int> }

type Search { options: List<List<Option>>, subjects: List<Subject>, row_count: Int }

// Finds places for the postscripts that `fixed` leaves on the desk. The others have to be on the
// paper and clear of the letter. It gives up once it has looked at about `effort` options.
pub fn solve(sheet: Sheet, fixed: [Placement?], effort: Int) -> Layout? {
  var options = List<List<Option>>()
  for i, piece in sheet.pieces {
    options.push(match fixed[i] {
      some(placement) => [Option.of(piece, placement)]
      none => options_for(sheet, piece)
    })

    if options[i].is_empty() { return none }
  }

  pending = List.filled_by(options.size, piece => {
    Pending { piece, open: List.filled_by(options[piece].size, i => i) }
  })

  subjects = sheet.pieces.map(it => it.subject)
  search = Search { options, subjects, row_count: sheet.area.height }
  var found: Layout = List.filled(fixed.size, none), effort_left = effort
  if search.place(pending, edit found, edit effort_left) { found } else { none }
}

// Tries each option of the postscript that has the fewest left.
fn Search.place(self, pending: [Pending], edit found: Layout, edit effort: Int) -> Bool {
  next = pending.min_by(it => it.open.size) else return true
  for number in next.open {
    if effort <= 0 { return false }
    effort -= pending.sum(it => it.open.size)

    option = @options[next.piece][number]
    rest = @narrow(pending, next.piece, option) else continue
    found[next.piece] = option.placement
    if @has_room(rest) and @place(rest, edit found, edit effort) { return true }
  }

  false
}

// What's left for the others once `piece` takes this option, or none if one of them has nothing.
fn Search.narrow(self, pending: [Pending], piece: Int, taken: Option) -> List<Pending>? {
  halo = taken.mask.halo()
  var rest = List<Pending>()
  for other in pending {
    if other.piece == piece { continue }
    must_touch =
      @subjects[other.piece] == :postscript(piece) or @subjects[piece] == :postscript(other.piece)
    options = @options[other.piece]
    open = other.open.filter(number => {
      not options[number].mask.meets(taken.mask)
        and (not must_touch or options[number].mask.meets(halo))
    })

    if open.is_empty() { return none }
    rest.push(Pending { piece: other.piece, open })
  }

  rest
}

// Whether the cells that can still be reached are enough for the smallest shapes that are left.
fn Search.has_room(self, pending: [Pending]) -> Bool {
  var reachable = List.filled(@row_count, u32(0)), needed = 0
  for it in pending {
    options = @options[it.piece]
    var smallest = options[it.open[0]].area
    for number in it.open {
      option = options[number]
      smallest = min(smallest, option.area)
      for i, row in option.mask.rows { reachable[option.mask.top + i] |= row }
    }

    needed += smallest
  }

  needed <= reachable.sum(row => Int(row.count_ones()))
}
