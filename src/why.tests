import ./copies { Copies }
import ./model
import ./program { Program }
import ./worlds { World }

test "it answers as the plain version does, for any two copies of a routine" (seed: u32) {
  world = World.from_seed(seed)
  bodies = Bodies.new(Copies.find_all(Program.parse(world.input())))
  instances = model.all_instances(world).filter(instance => instance.routine == "f0")
  for a in instances.first_items(6) {
    for b in instances.last_items(6) {
      left = bodies.copies.find(a.spelling()) else panic("{a.spelling()} is missing")
      right = bodies.copies.find(b.spelling().replace(", ", ",")) else panic("it's missing")
      answer = explain(bodies, left, right)
      if model.can_merge(world, a, b) {
        expect answer == "{a.spelling()} and {b.spelling()} share a body\n"
      } else {
        expect answer.contains("\n  {model.describe_difference(world, a, b)}\n")
        expect answer.contains("near match") == model.one_argument_unites(world, [a, b])
      }
    }
  }
}
