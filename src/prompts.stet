// The private button that someone has under a message, which leads to its pane. These are apart
// from the chat, which then never needs to read a version or a correction.
import server/backend { User }
import ./access
import ./access { Viewer }
import ./feedback { Feedback }
import ./state { Message, State }

pub type PromptKind =
  | retype  // The viewer is a relative who hasn't answered.
  | retyped
  | ready  // The viewer is the learner, and has room for a correction that he hasn't opened.
  | opened
  | praised  // Nobody who answered changed it, and someone checked its marks.
  | answered

pub data Prompt { key message_id: Text, message: Text, kind: PromptKind }

// These are for the latest `count` messages, newest first.
export query latest(user: User, db: State, count: Size) -> List<Prompt> {
  // A prompt's only words are those of a message in the chat.
  claim if succeeds {
    every prompt in result {
      db.messages.row(prompt.message_id)?.text == prompt.message
        and is_true(prompt.kind, db, user.id, prompt.message_id)
    }
  }

  viewer = access.viewer(db, user)
  access.newest_messages(db, viewer, count).filter_map(((id, message)) => {
    Prompt { message_id: id, message: message.text, kind: try kind_for(db, viewer, id, message) }
  })
}

spec fn is_true(kind: PromptKind, db: State, viewer_id: Str, id: Str) -> Bool {
  is_his = access.is_his_practice(db, viewer_id, id)
  seen = access.within_number(db, viewer_id, id).size
  match kind {
    :retype => not is_his and db.versions.row((id, viewer_id))?.owner != viewer_id
    :retyped => not is_his and db.versions.row((id, viewer_id))?.owner == viewer_id
    :ready => is_his and seen < access.number_on(db, viewer_id, id)
    :opened => is_his and seen > 0
    :praised | :answered => is_his and seen == 0
  }
}

fn kind_for(db: State, viewer: Viewer, id: Str, message: Message) -> PromptKind? {
  if access.is_own_practice(viewer, message) {
    return learners_kind(access.feedback(db, viewer, id))
  }

  if access.refusal_to_retype(viewer, message) is not none { return none }
  if access.own_version(db, viewer, id) is none { :retype } else { :retyped }
}

fn learners_kind(feedback: Feedback) -> PromptKind? {
  if feedback.has_more and feedback.corrections.size < feedback.allowance { return :ready }
  if not feedback.corrections.is_empty() { return :opened }
  if feedback.version_count == 0 { return none }
  if feedback.is_praised { :praised } else { :answered }
}
