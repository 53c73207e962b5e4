// The rig that the page shows: the one that a drag would leave, or else the one that stands.
import ./editor_drag
import ./rigging_drag
import ./rules/plan
import ./workshop

pub live rig = rigging_drag.current?.preview else editor_drag.preview else workshop.rig
pub live drips = plan.drips(@rig)
