// The title, and the buttons beside it.
import icons { Icon }
import ../holding
import ../saves
import ../sharing
import ../sounds
import ./help { Help }
import ./link_to_copy { LinkToCopy }
import ./trail { Trail }

pub view Masthead() {
  var shows_trail = false
  var shows_help = false
  var uncopied_link: Text? = none
  live stars = saves.best_stars.by_pack.values().sum()

  <header class="masthead dark">
    <h1><Icon name={icons.crown}/>"Room for the Crown"</h1>
    if @stars > 0 {
      <span class="total wide-only">{@stars.with_noun("star", "stars")}</span>
    }
    <button
      class="ghost"
      aria-label="Packs"
      on.click={
        holding.put_back()
        @shows_trail = true
      }
    >
      <Icon name={icons.map}/><span class="wide-only">"Packs"</span>
    </button>
    <button class="ghost" aria-label="Share" on.click={@uncopied_link = await sharing.copy_link()}>
      <Icon name={icons.share_2}/><span class="wide-only">"Share"</span>
    </button>
    <button
      class="ghost"
      aria-label="How to play"
      on.click={
        holding.put_back()
        @shows_help = true
      }
    >
      <Icon name={icons.book_open}/><span class="wide-only">"How to play"</span>
    </button>
    <button
      class="ghost icon"
      aria-label="Mute"
      data-tip="Mute"
      aria-pressed={sounds.is_muted}
      on.click={sounds.toggle()}
    >
      <Icon name={if sounds.is_muted { icons.volume_x } else { icons.volume_2 }}/>
    </button>
  </header>
  if @shows_help { <Help on.close={@shows_help = false}/> }
  if @shows_trail { <Trail on.close={@shows_trail = false}/> }
  if @uncopied_link is some(link) {
    <LinkToCopy link={link} on.close={@uncopied_link = none}/>
  }
}
