// The text that `predict` prints.
import ./capabilities { Mask }
import ./exec { SetName, Sets }
import ./names { CapabilityList }

pub fn describe_sets(after: Sets) -> Text {
  var text = ""
  for name in SetName.all {
    text.add("{name.name.pad_end(12)} 0x{after.get(name).hex(16)}\n")
  }

  text
}

pub fn describe_refusal(missing: Mask) -> Text {
  """
    exec fails with EPERM, and the thread keeps the sets that it had.
    The file's effective flag is set, so it needs all of its permitted set. These are outside the
    bounding set, and aren't inheritable in both the thread and the file:
      {CapabilityList { mask: missing }}

    """
}
