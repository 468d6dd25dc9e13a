// The buildings and records that tests share, each under one name. Those that are values come
// first, and are for the tests of single modules. Those that are files are mostly for the command.
import ./building { Building, Story }
import ./quantities { NotNegative, Positive }

// A single story with a circular frequency of 10 rad/s.
pub fn hut(strength: Positive, damping: NotNegative) -> Building {
  [Story { mass: 1.0, stiffness: 100.0, strength, damping }]
}

// This one yields at 0.04 m, and collapses beyond 0.16 m.
pub fn p_delta_hut(damping: NotNegative) -> Building {
  [Story { ..hut(4.0, damping)[0], p_delta_stiffness: 25.0 }]
}

// A story for tests in which its strength and damping play no part.
pub fn plain_story(mass: Positive, stiffness: Positive) -> Story {
  Story { mass, stiffness, strength: 1.0, damping: 0.0 }
}

// Times and accelerations that give the ground a velocity of 1 m/s, almost at once.
pub const kick = [(0.0, 0.0), (1e-4, 1e4), (2e-4, 0.0)]

pub const building_header = "story,mass_t,stiffness_kN/m,strength_kN,damping_kNs/m\n"
pub const tall_header = building_header.replace("\n", ",height_m\n")
pub const record_header = "time_s,acceleration_m/s2\n"

// README.md's example.
pub const office: Str = embed "../examples/office.csv"

pub const waves = "{record_header}0,0\n0.25,3\n0.5,0\n0.75,-4\n1,0\n1.25,1\n1.5,0\n"

// Returns the text of the sample that has this name.
pub fn sample_file(name: Str) -> Text? { building_file(name) else record_file(name) }

fn building_file(name: Str) -> Text? {
  match name {
    // The cabin yields at a drift of 40 mm, and the kiosk at 7.5 mm.
    "cabin.csv" => "{building_header}1,100,10000,400,100\n"
    "tall_cabin.csv" => "{tall_header}1,100,10000,400,100,4\n"
    "undamped_cabin.csv" => "{building_header}1,100,10000,400,0\n"
    "kiosk.csv" => "{building_header}1,10,4000,30,40\n"

    "office.csv" => office
    "clinic.csv" => "{tall_header}1,200,90000,700,700,4.5\n2,150,60000,330,450,3\n"

    // Its tall lobby drifts furthest, but story 3 does as a share of its height.
    "hotel.csv" => tall_header + """
      1,300,170000,3600,2400,5.5
      2,300,210000,3700,2100,3.3
      3,300,150000,1900,1500,3
      4,200,130000,1700,1300,3
      """

    // A soft story stands on a stiff one, whose drift depends on the time step.
    "stiff.csv" => "{building_header}1,1000,26000000,200000,300\n2,10,20,100,20\n"
    "stiffer.csv" => "{building_header}1,100,40000000,2000000,80\n2,1,2,100,2\n"

    // These have no damping, so they never come to rest.
    "barn.csv" => "{building_header}1,100,16000,400,0\n"
    "booth.csv" => "{tall_header}1,10,40000,300,0,2\n"
    "loft.csv" => "{tall_header}1,10,4000,300,0,5\n2,10,3000,200,0,2.5\n"
    "mast.csv" => "{tall_header}1,20,8000,400,0,4\n2,0.1,400,0.9,0,2\n"
    "shed.csv" => "{building_header}1,10,2000,300,0\n2,10,6000,200,0\n"

    // With P-delta, the scaffold collapses in story 1, and the gantry in story 2.
    "scaffold.csv" => "{tall_header}1,2,400,6,6,4\n2,2,600,6,9,3\n3,1.5,500,4,7,3\n"
    "gantry.csv" => "{tall_header}1,3,50,40,8,6\n2,1,300,0.6,2,2.5\n"

    else => none
  }
}

fn record_file(name: Str) -> Text? {
  match name {
    "kick.csv" => record_header + kick.map(((time, ground)) => "{time},{ground}\n").join("")
    "pulse.csv" => "{record_header}0,0\n0.125,2\n0.25,0\n"
    "strong_pulse.csv" => "{record_header}0,0\n0.125,4.99\n0.25,0\n"
    "bump.csv" => "{record_header}0,0\n0.25,2\n0.5,0\n"
    "unix_bump.csv" =>
      "{record_header}1700000000,0\n1700000060,0\n1700000060.25,2\n1700000060.5,0\n"
    "lurch.csv" => "{record_header}0,0\n0.125,6\n0.375,-6\n0.5,0\n"
    "waves.csv" => waves
    "early_waves.csv" => "{record_header}-1,0\n-0.75,3\n-0.5,0\n-0.25,-4\n0,0\n0.25,1\n0.5,0\n"
    "tremor_in_g.csv" =>
      "time_s,acceleration_g\n0,0\n0.125,0.15\n0.25,0\n0.375,-0.2\n0.5,0\n0.625,0.05\n0.75,0\n"

    // It takes the cabin to 93 mm at scale 0.5, but only to 84 mm at 0.75.
    "swing.csv" => "{record_header}0,0\n0.2,5\n0.4,5\n0.6,-10\n0.8,10\n1,0\n"

    // On stiff.csv, the starting step finds too little drift for the first of these, and too much
    // for the second. On stiffer.csv, no two steps agree about the third.
    "strikes.csv" => two_strikes(4.012)
    "later_strikes.csv" => two_strikes(4.028)
    "sharp_strikes.csv" => two_strikes(2.0, sample_gap: 0.005, peak: 20.0)

    else => none
  }
}

// Returns a record of two equal strikes, the second of which starts `delay` seconds after the
// first.
fn two_strikes(delay: F64, sample_gap: F64 = 0.02, peak: F64 = 10.0) -> Text {
  var text: Text = record_header
  for start in [0.0, delay] {
    for index, share in [0.0, 0.5, -1.0, 0.5, 0.0] {
      text.add("{(start + F64(index) * sample_gap).to_fixed(3)},{share * peak}\n")
    }
  }

  text
}
