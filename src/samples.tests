// Round numbers that tests share, so that their answers can be worked out by hand.
import ./cell { Cell }

// It holds 100 mAh, and rests at 3 V plus 10 mV for each percent. Its resistance is 1 ohm from
// 20 °C up, and 3 ohms at 0 °C.
pub fn plain_cell() -> Cell {
  Cell {
    capacity_mah: 100,
    resistance_ohms: 1,
    volts_by_charge: [(0, 3), (100, 4)],
    resistance_by_charge: [(0, 1), (100, 1)],
    resistance_by_celsius: [(-20, 5), (20, 1), (40, 1)],
  }
}
