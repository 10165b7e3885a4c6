// The private pane beside the chat. On a narrow screen it covers the chat while it `is_open`.
import icons { Icon }

pub view Pane(title: Str, is_open: Bool = true, children: view()) {
  <aside class="pane" class.open={is_open} aria-label={title}>
    <header>
      <hgroup>
        <h2>{title}</h2>
        <p><Icon name={icons.lock}/>"Private. Not part of the chat."</p>
      </hgroup>
      if is_open {
        <a class="button ghost icon" href="/" aria-label="Back to the chat">
          <Icon name={icons.x}/>
        </a>
      }
    </header>
    children()
  </aside>
}
