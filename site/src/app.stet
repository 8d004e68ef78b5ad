import icons
import ./rules/postbag
import ./views/play { Play }

view Page() {
  live episode = postbag.episodes[0]

  <Play puzzle={@episode.puzzle()} title={@episode.title} tip={@episode.tip} picture={icons.house}/>
}
