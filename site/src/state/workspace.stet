// The study that's open, and what follows from it.
import storage
import ../rules/example { example }

live store = storage.slot("study", example())

pub live study = @store.value
pub live network = @study.network
