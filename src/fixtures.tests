// The tables and messages that the commands' tests share.

pub const table_text = """
  239.0.0.0/8  10.0.0.9
  239.1.0.0/16 10.0.0.2
  239.1.0.0/16 10.0.0.1
  """

pub const campus = """
  # RANGE           RP

  # Two core routers share the global groups.
  224.0.0.0/5       10.0.0.1
  224.0.0.0/5       10.0.0.2

  # Groups that stay inside the organization
  239.0.0.0/8       10.0.1.1

  # Video is spread over three routers.
  239.1.0.0/16      10.0.2.1
  239.1.0.0/16      10.0.2.2
  239.1.0.0/16      10.0.2.3

  # Market data
  239.192.0.0/14    10.0.3.1
  239.192.0.0/14    10.0.3.2
  239.192.8.0/22    10.0.3.3
  239.192.8.64/26   10.0.3.4

  # Emergency paging
  239.255.0.9/32    10.0.4.1

  """

// This has lost a video router, and emergency paging.
pub const smaller_campus =
  campus.replace("239.1.0.0/16      10.0.2.3\n", "").replace("239.255.0.9/32    10.0.4.1\n", "")

pub const with_paging = "239.0.0.0/8 10.0.1.1\n239.255.0.9/32 10.0.4.1\n"
pub const without_paging = "239.0.0.0/8 10.0.1.1\n"

pub const shared_video = """
  239.0.0.0/8 10.0.1.1
  239.1.0.0/16 10.0.2.1
  239.1.0.0/16 10.0.2.2
  239.1.0.0/16 10.0.2.3

  """

pub const preferred_video = shared_video.replace("10.0.2.1", "10.0.2.1 preferred")

pub const not_multicast = "expected a multicast range, wholly inside 224.0.0.0/4"
pub const not_unicast = "expected a unicast RP, whose first number is from 1 to 223 and isn't 127"
pub const only_preferred = "only `preferred` may follow the RP"
pub const line_break = "the comment has a line break that isn't LF, such as a form feed or U+2028"
pub const lone_cr = "expected LF or CR LF at the end of each line, but found a lone CR"
pub const stray_bits = "the range's address has bits set after its prefix"
pub const bad_group = "expected a group's IPv4 address, such as 239.1.2.3"
