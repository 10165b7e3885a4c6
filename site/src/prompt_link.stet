// The private button under a message.
import icons { Icon }
import router
import ../../src/prompts { Prompt, PromptKind }

table label_of(kind: PromptKind) -> Str {
  :retype => "Say it your way"
  :retyped => "Your version is in"
}

pub fn address_of(prompt: Prompt) -> Href { "/messages/{prompt.message_id}/version" }

pub view PromptLink(prompt: Prompt) {
  <a
    class="prompt {prompt.kind.name}"
    href={address_of(prompt)}
    aria-label="{label_of(prompt.kind)}: {prompt.message}"
    aria-current={if router.segments().has(prompt.message_id) { "true" }}
  >
    <Icon name={if prompt.kind is :retyped { icons.check } else { icons.lock }}/>
    {label_of(prompt.kind)}
  </a>
}
