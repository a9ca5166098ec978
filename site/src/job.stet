// The joint that's being worked on, which is saved in the browser at every change.
import json { Json }
import storage
import ./example { example_joint }
import ./rules/joint { Joint }

data Job { joint: Joint, is_example: Bool = false }
Job is Json

// A reading can't be taken again once the joint is closed, so it's kept in the area that outlasts a
// flat battery.
live store = storage.slot("job", Job { joint: example_joint(), is_example: true }, area: :unsent)

pub live joint = @store.value.joint
