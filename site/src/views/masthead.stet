import icons { Icon }
import ./directory { Directory }
import ./help { Help }

pub view Masthead() {
  var is_choosing = false
  var is_reading = false

  <header class="masthead">
    <h1>"Roll Call in Bathrobes"</h1>
    <button class="ghost" aria-label="Hotels" on.click={@is_choosing = true}>
      <Icon name={icons.hotel}/><span class="wide-only">"Hotels"</span>
    </button>
    <button class="ghost" aria-label="How to play" on.click={@is_reading = true}>
      <Icon name={icons.book_open}/><span class="wide-only">"How to play"</span>
    </button>
  </header>
  if @is_reading { <Help on.close={@is_reading = false}/> }
  if @is_choosing { <Directory on.close={@is_choosing = false}/> }
}
