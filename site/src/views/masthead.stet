import icons { Icon }
import ./directory { Directory }

pub view Masthead() {
  var is_choosing = false

  <header class="masthead">
    <h1>"Roll Call in Bathrobes"</h1>
    <button class="ghost" aria-label="Hotels" on.click={@is_choosing = true}>
      <Icon name={icons.hotel}/><span class="wide-only">"Hotels"</span>
    </button>
  </header>
  if @is_choosing { <Directory on.close={@is_choosing = false}/> }
}
