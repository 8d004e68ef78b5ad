// The bar at the top of every screen.
import icons { Icon }
import ../progress
import ../rules/postbag { episodes }
import ./ink { Scrawl }

// `current` is the number of the letter that's open, if it's one of the page's own.
pub view Masthead(current: Int? = none) {
  <header class="masthead">
    <h1><Scrawl text="Room for a Postscript"/></h1>
    <nav aria-label="Letters">
      for i, episode in episodes key i {
        number = i + 1
        is_posted = progress.is_posted(number)
        <a
          href="#{number}"
          class.posted={is_posted}
          aria-label="Letter {number}: {episode.title}{if is_posted { ", posted" } else { "" }}"
          aria-current={if current == number { "page" }}
        >
          "{number}"
        </a>
      }
    </nav>
    <a class="button" href="#write"><Icon name={icons.feather}/>"Write your own"</a>
  </header>
}
