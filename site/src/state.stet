// The plan, which is saved in the browser, and all that follows from it.
import storage
import ./example
import ./rules/deliveries { account_for }
import ./rules/outings { sail_all }

live saved = storage.slot("plan", example.plan())

pub live plan = @saved.value
pub live outings = sail_all(@plan)
pub live deliveries = account_for(@plan, @outings)
