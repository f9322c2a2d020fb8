// The study that's open, and what follows from it.
import storage
import ../rules/example { example }
import ../rules/margins { check_all }

live store = storage.slot("study", example())

pub live study = @store.value
pub live network = @study.network
pub live checks = check_all(@network, @study.margins)
