// What the server tells newcomers.
import ./board { hamster_teeth, longest_belt }
import ./car { Model, hamster_work, shelf_height, slip }
import ./schedule { build_laps, draft_laps, rounds }

pub const greeting = """
  One Hamster, Many Cars. Hang gears off the hamster wheel and winch up your toy cars.
  Type `join NAME` to play, `rules` to learn how, or `help` for the commands.
  """

pub fn rules() -> Text {
  weights = Model.all.map(model => "{model.name} {model.weight}").join(", ")
  """
    THE AIM    Winch your cars up. Each scores its weight ({weights}) times its height.
    TURNS      In each of {rounds} rounds, everyone picks {draft_laps} parts and then has {build_laps} turns to build.
               The hamster runs after every building turn.
    GEARS      The hamster turns a low gear of {hamster_teeth} teeth on d4, once clockwise in each run.
               Every other peg holds a low gear and a high one, which turn together.
               Gears at one level mesh if they're side by side, but not diagonally.
               Meshed gears turn opposite ways: a 16 turns a 24 backward at 2/3 of its speed.
    BELTS      A belt joins any two gears at one level that are 2 to {longest_belt} steps apart.
               They turn the same way, in the ratio of their teeth.
    CARS       Hang a car on a peg where you have a gear. It keeps its height if you move it.
               It rises a notch for each clockwise turn, and falls one for each backward turn.
               On an idle axle it falls {slip} in each run. At height {shelf_height} it's safe on the shelf.
    WORK       A rising car asks for its weight times its speed, and the hamster has only {hamster_work}.
               The cars that ask least go first. The rest stall, and cars that tie stall together.
    JAMS       A loop that demands two motions of one axle stalls every car for a run. Then the
               smallest gear whose loss frees the hamster is stripped, or the oldest of several.
               A gear that's stripped or pulled takes its belts with it.
               In a jam's route, such as d4-c4=a4(high), `-` is a mesh and `=` is a belt.
               A peg with `(high)` after it is reached by high gears, and any other by low ones.
    THE END    The top score wins, after the last round or once someone has shelved every car.
    TO BEGIN   A gear beside the hamster turns backward. Add a second, or use a belt.
    """
}
