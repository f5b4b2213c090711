// Finds what kind of file system a file is on. On FAT, SMB or sshfs, the status change time is made
// up from dates that the owner can set, so it would let an early date pass for proof.

// The file systems on which only a kernel sets the status change time, and a rename sets it too.
// tmpfs isn't one, since it stamps no write to a mapped page that has been read first.
const trusted: [Str] = [
  "bcachefs", "btrfs", "ceph", "ext2", "ext3", "ext4", "f2fs", "gpfs", "lustre", "nfs", "nfs4",
  "overlay", "xfs", "zfs",
]

pub const unknown = "unknown"

pub fn keeps_true_times(file_system: Str) -> Bool { trusted.has(file_system) }

// Where a file is. The mount's id is the better guide, since btrfs and overlayfs have several
// devices in one mount, but it takes Linux 5.8 and a file that can be opened.
pub data Location { mount: Int?, device: Int }

pub fn Location.is_same_mount(self, other: Location) -> Bool {
  if @mount is some(own) and other.mount is some(others) { return own == others }
  @device == other.device
}

// Looks a location up in the text of /proc/self/mountinfo, which proc(5) describes.
pub fn file_system_at(location: Location, mountinfo: Str) -> Text {
  for line in mountinfo.lines() {
    (before, some(after)) = line.cut_text(" - ") else continue
    [id, _, device, ..] = before.split(' ').list() else continue
    matches = if location.mount is some(mount) {
      id.to_int() == mount
    } else {
      device == device_name(location.device)
    }

    if matches { return after.cut(' ').0 }
  }

  unknown
}

// Splits a device number into MAJOR:MINOR, as Linux packs them.
fn device_name(device: Int) -> Text {
  "{(device >> 8) & 0xfff}:{(device & 0xff) | ((device >> 12) & 0xfff00)}"
}

const sample = """
  26 32 0:24 / /proc rw,relatime - proc proc rw
  32 2 254:0 / / rw,relatime shared:1 - ext4 /dev/vda rw
  40 32 8:273 / /media/a\\040-\\040b rw - vfat /dev/sdb1 rw
  """

expect file_system_at(Location { mount: 32, device: 24 }, sample) == "ext4"
expect file_system_at(Location { mount: none, device: 0xfe00 }, sample) == "ext4"
expect file_system_at(Location { mount: none, device: 0x100811 }, sample) == "vfat"
expect file_system_at(Location { mount: 2, device: 24 }, sample) == unknown
expect not keeps_true_times(each("vfat", "exfat", "cifs", "fuse.sshfs", "tmpfs", unknown))
expect Location { mount: 1, device: 5 }.is_same_mount(Location { mount: 1, device: 6 })
expect not Location { mount: 1, device: 5 }.is_same_mount(Location { mount: 2, device: 5 })
