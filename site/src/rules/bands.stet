// The stretches of a bar whose letters have something in common, such as their color.
import ./steel { Stretch }

pub data Band<T> { value: T, stretch: Stretch }

// Splits one value for each letter into runs of equal values.
pub fn of<T: Equal + Copy + Owned>(values: [T]) -> List<Band<T>> {
  var found = List<Band<T>>()
  for place, value in values {
    if place > 0 and values[place - 1] == value {
      found[found.size - 1].stretch.last = place
    } else {
      found.push(Band { value, stretch: Stretch { first: place, last: place } })
    }
  }

  found
}

// Names the letters that have the value `wanted`, as in "A, D–F".
pub fn letters_with<T: Equal + Copy + Owned>(values: [T], wanted: T) -> Text {
  of(values).filter(band => band.value == wanted).map(band => band.stretch.letters()).join(", ")
}

expect letters_with([1, 0, 0, 1, 1, 1, 2], 1) == "A, D–F"
expect letters_with([1, 0], 2) == ""
