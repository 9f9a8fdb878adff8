import ./places { PlaceList }
import ./slip { Atlas }

pub const sample_places: [u8] = embed "../sample/places.csv"

pub fn sample_list() -> PlaceList {
  PlaceList.from_csv(sample_places.utf8_lossy()) catch _ { panic("the sample is a valid list") }
}

pub fn sample_atlas() -> Atlas { Atlas.new(sample_list()) }
