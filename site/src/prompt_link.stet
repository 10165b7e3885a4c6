// The private button under a message.
import icons { Icon }
import router
import ../../src/prompts { Prompt, PromptKind }

table label_of(kind: PromptKind) -> Str {
  :retype   => "Say it your way"
  :retyped  => "Your version is in"
  :ready    => "Corrections are ready"
  :opened   => "Look again"
  :praised  => "Well said"
  :answered => "Answered"
}

pub fn address_of(prompt: Prompt) -> Href {
  if prompt.kind is :retype | :retyped {
    "/messages/{prompt.message_id}/version"
  } else {
    "/messages/{prompt.message_id}/corrections"
  }
}

pub view PromptLink(prompt: Prompt) {
  <a
    class="prompt {prompt.kind.name}"
    href={address_of(prompt)}
    aria-label="{label_of(prompt.kind)}: {prompt.message}"
    aria-current={if router.segments().has(prompt.message_id) { "true" }}
  >
    <Icon name={if prompt.kind is :retyped | :praised { icons.check } else { icons.lock }}/>
    {label_of(prompt.kind)}
  </a>
}
