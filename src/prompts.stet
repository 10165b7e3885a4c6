// The private button that someone has under a message, which leads to its pane. These are apart
// from the chat, which then never needs to read a version or a correction.
import server/backend { User }
import ./access
import ./access { Viewer }
import ./state { Message, State }

pub type PromptKind = retype | retyped

pub data Prompt { key message_id: Text, message: Text, kind: PromptKind }

// These are for the latest `count` messages, newest first.
export query latest(user: User, db: State, count: Size) -> List<Prompt> {
  viewer = access.viewer(db, user)
  access.newest_messages(db, viewer, count).filter_map(((id, message)) => {
    Prompt { message_id: id, message: message.text, kind: try kind_for(db, viewer, id, message) }
  })
}

fn kind_for(db: State, viewer: Viewer, id: Str, message: Message) -> PromptKind? {
  if access.refusal_to_retype(viewer, message) is not none { return none }
  if access.own_version(db, viewer, id) is none { :retype } else { :retyped }
}
