// What each friend looks like.
import ../rules/feelings { Mood }
import ../rules/friends { Friend }

pub table skin(friend: Friend) -> Literal {
  :you    => "#dba67d"
  :dee    => "#96613f"
  :marcus => "#7a4d33"
  :priya  => "#bd8156"
  :theo   => "#f2c7a3"
  :june   => "#f3d3ae"
  :gus    => "#edb592"
  :noor   => "#cb976b"
  :felix  => "#f5d0b6"
}

pub table hair(friend: Friend) -> Literal {
  :you   => "#54382a"
  :theo  => "#b4552b"
  :gus   => "#8d6b45"
  :noor  => "#27948f"
  :felix => "#e8c25f"
  else   => "#2b1e1f"
}

// This is also the color of the threads that are owed to them.
pub table shirt(friend: Friend) -> Literal {
  :you    => "#5c6878"
  :dee    => "#e0742f"
  :marcus => "#3b6fbd"
  :priya  => "#a53f86"
  :theo   => "#5a9140"
  :june   => "#d23f48"
  :gus    => "#c9971c"
  :noor   => "#1b7f7e"
  :felix  => "#7054b8"
}

// Each is the path of a pair of eyebrows and of a mouth.
pub table Face | brows: Str                     | mouth: Str                            | is_mouth_open: Bool {
  calm         | "M-13-8h8M5-8h8"               | "M-5 13q5 2 10 0"                     | false
  glad         | "M-13-8q4-3 8-1M5-9q4-2 8 1"   | "M-8 11q8 8 16 0"                     | false
  beaming      | "M-13-9q4-4 8-1M5-10q4-3 8 1"  | "M-9 10h18q-2 9-9 9t-9-9z"            | true
  wary         | "M-13-7l8 1M5-10q4-3 8 0"      | "M-6 15l12-3"                         | false
  angry        | "M-14-10l10 5M4-5l10-5"        | "M-7 17q7-8 14 0"                     | false
  worried      | "M-13-6l8-4M5-10l8 4"          | "M-7 15q3-4 7-1t7-1"                  | false
  shocked      | "M-13-10q4-4 8-2M5-12q4-2 8 2" | "M-4 15a4 5 0 1 0 8 0a4 5 0 1 0-8 0z" | true
  asleep       | "M-13-7h7M6-7h7"               | "M-3 14q3 2 6 0"                      | false
}

pub table face_for(mood: Mood) -> Face {
  :waiting or :away       => :calm
  :treated                => :beaming
  :content                => :glad
  :grumbling              => :wary
  :fed_up or :gone_fed_up => :angry
  :broke or :gone_broke   => :worried
}
