// The host chooses these names, and they're compared exactly as they're spelled. Each has its own
// type, so that a call with two of them swapped doesn't compile.

// Something that can be done to an item, such as "view" or "share".
pub type Action = distinct Text

// A kind of content, such as "image" or "image/png".
pub type Kind = distinct Text

// A program or a plug-in that performs actions.
pub type Handler = distinct Text

// Every other kind falls under this one, without being declared to.
pub const any_kind: Kind = "*"

// An action on a kind of content, such as viewing images.
pub data Purpose { action: Action, kind: Kind }
