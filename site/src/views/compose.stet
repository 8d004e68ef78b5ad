// The screen on which someone types a letter, and gets a link to it as a puzzle.
import browser
import icons { Icon }
import widgets/dialog
import ../rules/draft { Draft }
import ../rules/link
import ../rules/puzzle { Puzzle }
import ../rules/stationer { Squeeze }
import ../writing
import ./ink { Scrawl }
import ./letter_form { LetterFields, PostscriptFields }
import ./masthead { Masthead }
import ./preview { DraftPreview, SolvedPreview }

pub view ComposeScreen() {
  fn clear() {
    is_sure = writing.current == draft.example
      or await dialog.confirm(
        "Throw this letter away?",
        accept: "Throw it away",
        is_destructive: true,
      )
    if is_sure { writing.change(it => it = Draft {}) }
  }

  <div class="screen dark">
    <title>"Write Your Own · Room for a Postscript"</title>
    <Masthead/>
    <main class="compose">
      <form on.submit={writing.find_layout()}>
        <header>
          <h2><Scrawl text="Write to a Friend"/></h2>
          <button type="button" class="ghost small" on.click={await clear()}>
            "Start a blank letter"
          </button>
        </header>
        <LetterFields/>
        <PostscriptFields/>
        if writing.stage is :refused(message) { <p class="alert danger" role="alert">{message}</p> }
        <div class="finish">
          <div class="segmented" role="group" aria-label="Margins">
            for squeeze in Squeeze.all {
              <button
                type="button"
                aria-pressed={writing.squeeze == squeeze}
                on.click={writing.set_squeeze(squeeze)}
              >
                {squeeze.label}
              </button>
            }
          </div>
          <button
            class.primary={writing.stage is not :found(_)}
            disabled={writing.stage is :searching(_)}
          >
            if writing.stage is :found(_) { "Find another" } else { "Find a layout" }
          </button>
        </div>
      </form>
      <Outcome/>
    </main>
    <dialog.ConfirmDialog/>
  </div>
}

view Outcome() {
  live is_over = writing.stage is :found(_) | :failed

  // On a phone, this is below the form.
  task come_into_view {
    run while @is_over
    await next_draw()
    Window.scroll_into_view("outcome")
  }

  <section id="outcome" aria-label="Your puzzle">
    match writing.stage {
      :found(puzzle) | :searching(some(puzzle)) => <SolvedPreview puzzle={puzzle}/>
      else => <DraftPreview typed={writing.current}/>
    }
    <p role="status">
      match writing.stage {
        :unchecked
          | :refused(_) => "Your letter becomes a puzzle once a layout has been found for it."
        :searching(_) => "Trimming the margins…"
        :found(_) => "It fits! Your friend gets this sheet with the postscripts taken off."
        :failed => "No layout was found. Spread the postscripts over more of the letter, shorten them, or give a short passage a line of its own."
      }
    </p>
    if writing.stage is :found(puzzle) { <Offer key={link.seal(puzzle)} puzzle={puzzle}/> }
  </section>
}

view Offer(puzzle: Puzzle) {
  var notice = "The whole letter is in the link, so anyone who has it can read it."
  var page_address = "{window.origin}{window.location.pathname}"

  live sealed = link.seal(puzzle)
  live address = "{@page_address}#{@sealed}"

  fn copy_link() {
    is_copied = await Clipboard.write(@address)
    @notice = if is_copied {
      "Copied."
    } else {
      "This browser wouldn't copy it. Select the link and copy it yourself."
    }
  }

  <div class="offer">
    <input readonly aria-label="Link" value={@address}/>
    <button class="primary" on.click={await copy_link()}>
      <Icon name={icons.link}/>"Copy link"
    </button>
    <a class="button" href="#{@sealed}">"Try it yourself"</a>
    <small aria-live="polite">{@notice}</small>
  </div>
}
