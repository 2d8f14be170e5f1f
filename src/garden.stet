// What's above and below the paragraph, and when the rain has done its job.
import ./water

// Each number is a column. A cloud drops its rain down its own column. A flowerpot and the inkwell
// are three columns wide, and the number is the middle one.
pub data Garden { clouds: List<Size>, flowers: List<Size>, inkwell: Size }

// Returns the columns where rain from these clouds falls out of the paragraph.
pub fn landings(lines: [Text], clouds: [Size]) -> List<Size> {
  clouds.filter_map(cloud => water.fall(lines, cloud).landing)
}

// Returns whether any rain lands in the pot or the inkwell that's centered on `column`.
pub fn is_wet(column: Size, landings: [Size]) -> Bool {
  landings.any(landing => (landing - column).abs() <= 1)
}

pub spec fn rains_on(lines: [Text], clouds: [Size], column: Int) -> Bool {
  any cloud in clouds {
    water.fall(lines, cloud).landing is some(landing) and column - 1 <= landing <= column + 1
  }
}

pub fn Garden.is_won_by(self, lines: [Text]) -> Bool {
  claim result
    == ((every flower in @flowers { rains_on(lines, @clouds, flower) })
      and not rains_on(lines, @clouds, @inkwell))

  rain = landings(lines, @clouds)
  @flowers.all(flower => is_wet(flower, rain)) and not is_wet(@inkwell, rain)
}
