// Small views that several screens use.
import icons { Icon }
import widgets/dialog { Dialog }
import ../rules/job { Stars }
import ../rules/stroke { Stroke }
import ../smithy

pub view StrokeList(strokes: [Stroke], ...ol) {
  <ol class="words" ...>
    for turn, made in strokes key turn {
      match made {
        :word(word) => <li>{word.text}</li>
        :wipe(stretch) => <li class="wipe">
          <Icon name={icons.droplet}/><span class="sr-only">"wipe "</span>{stretch.letters()}
        </li>
      }
    }
  </ol>
}

pub view StarRow(earned: Stars) {
  <span class="stars" role="img" aria-label="{earned} of 3 stars">
    for star in 1..=3 { <span class.earned={star <= earned}>"★"</span> }
  </span>
}

pub view FreshBarButton(label: Str, ...button) {
  <button on.click={smithy.take_fresh_bar()} ...>{label}</button>
}

pub view Popup(title: Str, class: HtmlName, on.close, children: view()) {
  <Dialog class={class} aria-label={title} on.close={on.close()}>
    <header class="row">
      <h2>{title}</h2>
      <button class="ghost icon end" aria-label="Close" on.click={on.close()}>
        <Icon name={icons.x}/>
      </button>
    </header>
    children()
  </Dialog>
}
