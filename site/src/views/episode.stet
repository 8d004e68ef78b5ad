// One of the page's own letters, and the telegram that answers it.
import icons { Drawing, Icon }
import ../progress
import ../rules/postbag { episodes }
import ./play { Play }

const stamp_pictures: List<Drawing> = [
  icons.house,
  icons.flower_2,
  icons.coffee,
  icons.bird,
  icons.award,
  icons.umbrella,
  icons.train_front,
  icons.heart,
]

pub view EpisodeScreen(number: Int) {
  live episode = episodes[number - 1]
  live puzzle = @episode.puzzle()

  <Play
    puzzle={@puzzle}
    name="{number}"
    number={number}
    title={@episode.title}
    tip={@episode.tip}
    picture={stamp_pictures[number - 1]}
    on.win={progress.mark_posted(number)}
  >
    <blockquote class="telegram">
      <small>"Telegram from {@episode.reply_from}"</small>
      <p>{@episode.reply.replace(".", " stop").upper_ascii()}</p>
    </blockquote>
    if number < episodes.size {
      <a class="button primary" href="#{number + 1}">
        "Next letter"<Icon name={icons.arrow_right}/>
      </a>
    } else {
      <a class="button primary" href="#write">"Write one for a friend"</a>
    }
  </Play>
}
