// The bar at the top of every screen.
import icons { Icon }
import ../progress
import ../rules/postbag { episodes }
import ./help { Help }
import ./ink { Scrawl }

// `current` is the number of the letter that's open, if it's one of the page's own.
pub view Masthead(current: Int? = none) {
  var shows_help = false

  <header class="masthead">
    <h1><Scrawl text="Room for a Postscript"/></h1>
    <nav aria-label="Letters">
      for i, episode in episodes key i {
        number = i + 1
        is_posted = progress.is_posted(number)
        <a
          href="#{number}"
          class.posted={is_posted}
          aria-label="Letter {number}: {episode.title}{if is_posted { ", posted" } else { "" }}"
          aria-current={if current == number { "page" }}
        >
          "{number}"
        </a>
      }
    </nav>
    <div class="extras">
      <button class="ghost icon" aria-label="How to play" on.click={@shows_help = true}>
        <Icon name={icons.circle_question_mark}/>
      </button>
      <a class="button" href="#write" aria-label="Write your own">
        <Icon name={icons.feather}/><span>"Write" <span class="wide-only">" your own"</span></span>
      </a>
    </div>
  </header>
  if @shows_help { <Help on.close={@shows_help = false}/> }
}
