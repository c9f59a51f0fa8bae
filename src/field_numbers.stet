// Says which field of a data row holds each wanted column.

must only panic explicitly

pub type FieldNumbers {
  // By the column's place in the wanted list. It's none if the header lacks that column.
  pub readonly by_place: List<Size?>,

  // The places that have a number, so that clearing them needn't go through the whole list.
  used_places: List<Size> = [],
}
  claim every place in @used_places { place < @by_place.size }
  claim every place, field in @by_place { field is none or @used_places.has(place) }

pub fn FieldNumbers.new(place_count: Size) -> FieldNumbers {
  claim result.by_place.size == place_count

  FieldNumbers { by_place: List.filled(place_count, none) }
}

// Replaces all the numbers, given the field for each place that has one. Its time depends on how
// many the old header and the new one have, and not on the length of the list.
pub inline fn FieldNumbers.replace(edit self, field_of_place: Map<Size, Size>) {
  proved require every place, _ in field_of_place { place < @by_place.size }
  claim @by_place.size == (old @by_place).size
  claim every place, field in @by_place { field == field_of_place.get(place) }

  for place in @used_places { @by_place[place] = none }
  @used_places.clear()
  for place, field in field_of_place {
    @by_place[place] = field
    @used_places.push(place)
  }
}
