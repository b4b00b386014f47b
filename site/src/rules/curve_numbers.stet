// Which number is which in a tool's curves. They're one flat list, so that the fit can treat them
// as a vector, and only this file knows how that's laid out.

// Each material has one number in each role. Taking the power's logarithm keeps the power above
// zero, so life always falls with speed.
pub type Role =
  | life   // The logarithm of its life at its reference speed.
  | power  // The logarithm of the power of speed by which its life falls.

pub fn count_for(material_count: Size) -> Size { 2 * material_count }

pub fn life_position(material: Size) -> Size { 2 * material }

pub fn power_position(material: Size) -> Size { 2 * material + 1 }

pub fn role_at(position: Int) -> Role {
  if position % 2 == 0 { :life } else { :power }
}

test "each material has its own two numbers, in their roles" {
  positions = [0, 1, 2].flat_map(material => [life_position(material), power_position(material)])
  expect positions == List.filled_by(count_for(3), position => Size(position))
  expect positions.map(it => role_at(it)) == [:life, :power, :life, :power, :life, :power]
}
