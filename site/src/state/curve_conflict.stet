// Follows what another tab does to a device while its curve's dialog is open.
import ../rules/curve_draft { conflict_between }
import ../rules/device { Device }
import ./workspace

// `reason` says why the curve can't be saved to the device that was `opened`. It stays once it's
// there, since ids and names are reused, and a device that looks the same later may be another.
pub helper conflict_watch(opened: Device) {
  var earlier: Text? = none

  pub live reason: Text? =
    @earlier else conflict_between(opened, workspace.network.device(opened.id))

  task keep_reason {
    restart on @reason

    @earlier = @reason
  }
}
