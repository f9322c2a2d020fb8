// All that a person enters, which is what's saved and what a study's file holds.
import json { Json }
import ./margins { Margins }
import ./network { Network }
import ./units { Amps }

pub data Study is Json { title: Text, margins: Margins = Margins {}, network: Network }

pub fn Study.blank() -> Study { Study { title: "Untitled study", network: Network([]) } }

// A fault is known by its device's id, so it's still the same one after its branch has moved.
pub data Fault { device_id: Int, amps: Amps }

pub fn Study.faults(self) -> List<Fault> {
  claim every fault: Fault {
    result.has(fault) == any device in @network.devices {
      device.id == fault.device_id and device.faults.has(fault.amps)
    }
  }

  @network.devices.flat_map(device => device.faults.map(amps => Fault {
    device_id: device.id,
    amps,
  }))
}
