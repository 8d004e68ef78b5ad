// Chooses the screen. The address's fragment says which, so the page works on any static host.
import router
import site
import ./progress
import ./rules/link
import ./rules/postbag { episodes }
import ./views/compose { ComposeScreen }
import ./views/episode { EpisodeScreen }
import ./views/received { ReceivedScreen }

const config = site.Config { base: "./" }

view Page() {
  live fragment = router.fragment()

  if @fragment.to_int() is some(number) and 1 <= number <= episodes.size {
    <EpisodeScreen key={number} number={number}/>
  } else if @fragment == "write" {
    <ComposeScreen/>
  } else if @fragment.starts_with(link.prefix) {
    <ReceivedScreen key={@fragment} fragment={@fragment}/>
  } else {
    <Home/>
  }
}

// This puts the letter in the address, so that Back and a reload return to the same one.
view Home() {
  task open_a_letter { router.replace("#{progress.first_unposted()}") }
}
