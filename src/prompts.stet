// The private button that someone has under a message, which leads to its pane. These are apart
// from the chat, which then never needs to read a version or a correction.
import server/backend { User }
import ./access
import ./access { Viewer }
import ./feedback { Feedback }
import ./state { Message, State }

pub type PromptKind =
  | retype  // The viewer is a relative who hasn't answered.
  | retyped
  | ready  // The viewer is the learner, and has room for a correction that he hasn't opened.
  | opened
  | praised  // Everyone who answered would say it as he did.
  | answered

pub data Prompt { key message_id: Text, message: Text, kind: PromptKind }

// These are for the latest `count` messages, newest first.
export query latest(user: User, db: State, count: Size) -> List<Prompt> {
  viewer = access.viewer(db, user)
  access.newest_messages(db, viewer, count).filter_map(((id, message)) => {
    Prompt { message_id: id, message: message.text, kind: try kind_for(db, viewer, id, message) }
  })
}

fn kind_for(db: State, viewer: Viewer, id: Str, message: Message) -> PromptKind? {
  if access.is_own_practice(viewer, message) {
    return learners_kind(access.feedback(db, viewer, id))
  }

  if access.refusal_to_retype(viewer, message) is not none { return none }
  if access.own_version(db, viewer, id) is none { :retype } else { :retyped }
}

fn learners_kind(feedback: Feedback) -> PromptKind? {
  if feedback.has_more and feedback.corrections.size < feedback.allowance { return :ready }
  if not feedback.corrections.is_empty() { return :opened }
  if feedback.version_count == 0 { return none }
  if feedback.unchanged_count == feedback.version_count { :praised } else { :answered }
}
