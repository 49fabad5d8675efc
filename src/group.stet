// The detections that one object is made of.
import ./night { Detection, are_trusted }

pub type Group { pub readonly detections: List<Detection> }
  claim is_in_order(@detections)
  // So no doubtful alert is ever part of a track or a flare.
  claim are_trusted(@detections)

// They're in order of exposure, and no exposure gives two.
pub spec fn is_in_order(detections: [Detection]) -> Bool {
  every j in 0..detections.size {
    every i in 0..j { detections[i].exposure < detections[j].exposure }
  }
}

pub fn Group.of(detections: [Detection]) -> Group {
  proved require are_trusted(detections)
  claim every member in result.detections { member.is_among(detections) }

  var group = Group { detections: [] }
  for detection in detections { group.put(detection) }
  group
}

pub fn Group.size(self) -> Size { @detections.size }

// Where this exposure's detection is in the list, or would go.
pub fn Group.slot(self, exposure: Int) -> Size {
  claim result <= @detections.size
  claim every i in 0..@detections.size { (i < result) == (@detections[i].exposure < exposure) }

  @detections.partition_point(detection => detection.exposure < exposure)
}

pub fn Group.has_exposure(self, exposure: Int) -> Bool {
  claim result == @detections.any(detection => detection.exposure == exposure)

  @detections.get(@slot(exposure)) is some(detection) and detection.exposure == exposure
}

pub fn Group.has(self, detection: Detection) -> Bool {
  @detections.get(@slot(detection.exposure)) is some(member) and member.id == detection.id
}

// Adds a detection, in place of any that the group has from the same exposure.
pub fn Group.put(edit self, detection: Detection) {
  proved require not detection.is_doubtful
  claim every member in @detections {
    identical(member, detection) or member.is_among(old @detections)
  }

  slot = @slot(detection.exposure)
  if @has_exposure(detection.exposure) {
    @detections[slot] = detection
  } else {
    @detections.insert(slot, detection)
  }
}

pub fn Group.without(self, should_drop: fn(Detection) -> Bool) -> Group {
  Group { detections: @detections.filter(detection => not should_drop(detection)) }
}
