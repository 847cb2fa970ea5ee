import ./building
import ./canvas { Canvas, Place }
import ./geo
import ./layout
import ./sampling
import ./sketch { default_limits, drawing, line }

// Draws each hike's route, with a bar between segments. A segment that has been seen before is
// shown as its number, with a minus sign if it's walked backward.
fn routes(drawings: [Str]) -> List<Text> {
  var memory = building.Memory.new()
  woven = building.weave_without_turns(
    drawings.map(text => line(text)),
    default_limits,
    Room.empty(),
    none,
    edit memory,
  )
  cut = layout.cut(woven.walks, woven.spots.size)
  var seen = 0
  cut.routes.map(route => {
    steps = route.map(step => {
      if step.segment < seen {
        return "{if step.is_reversed { "-" } else { "+" }}{step.segment}"
      }

      seen += 1
      drawing(geo.simplify(cut.segments[step.segment].map(spot => woven.spots[spot].point)))
    })

    steps.join(" | ")
  })
}

test "lines within the tolerance share the earlier one, in either direction" {
  expect routes(["0,0 200,0", "0,9 90,-6 200,3", "200,-4 0,-4"]) == ["0,0 200,0", "+0", "-0"]
}

test "lines beyond the tolerance, or at different heights, stay apart" {
  other = each("0,11 200,11", "0,0,5 200,0,5")
  expect routes(["0,0 200,0", other]) == ["0,0 200,0", other]
}

test "nearness isn't passed on from one line to the next" {
  expect routes(["0,0 200,0", "0,8 200,8", "0,16 200,16"]) == ["0,0 200,0", "+0", "0,16 200,16"]
}

test "a bridge gets no junction" {
  expect routes(["-50,0 50,0", "0,-50,5 0,50,5"]) == ["-50,0 50,0", "0,-50,5 0,50,5"]
}

test "a second hike follows a zigzag without cutting across it" {
  zigzag = "0,0 40,2,4 0,4,8 40,6,12"
  expect routes([zigzag, "0,3 40,5,4 0,7,8 40,9,12"]) == [zigzag, "+0"]
}

test "a hike shorter than the tolerance still has a segment" {
  expect routes(["0,0 100,0", "1,1 0,1"])[1] != ""
}

test "a fork is where the lines part, whatever their angle" {
  branch = each("100,100", "200,40", "30,-60")
  expect routes(["0,0 100,0 200,0", "0,0 100,0 {branch}"])
    == ["0,0 100,0 | 100,0 200,0", "+0 | 100,0 {branch}"]
  expect routes(["0,0 100,0 200,0", "{branch} 100,0 0,0"])[1] == "{branch} 100,0 | -0"
}

test "a detour leaves the trail and comes back to it" {
  expect routes(["0,0 100,0 200,0 300,0", "0,0 100,0 150,40 200,0 300,0"])
    == ["0,0 100,0 | 100,0 200,0 | 200,0 300,0", "+0 | 100,0 150,40 200,0 | +2"]
}

test "a ramp that ends up above a trail leaves it at its foot" {
  expect routes(["0,0 100,0 300,0", "0,0 100,0 160,0,6 300,0,6"])[1] == "+0 | 100,0 160,0,6 300,0,6"
}

test "the way back shares the way out" {
  expect routes([each("0,0 200,0,20 0,0", "0,0 200,0,20 190,4,19 0,4")]) == ["0,0 200,0,20 | -0"]
}

test "a side trip is walked twice, and so is the stem of a loop" {
  expect routes(["0,0 100,0 100,30 100,0 200,0"]) == ["0,0 100,0 | 100,0 100,30 | -1 | 100,0 200,0"]
  expect routes(["0,0 100,0 200,0 150,90 100,0 0,0"])
    == ["0,0 100,0 | 100,0 200,0 150,90 100,0 | -0"]
}

test "a second lap goes the same way round" {
  expect routes(["0,0 90,0 90,90 0,0 90,0 90,90 0,0"]) == ["0,0 90,0 90,90 0,0 | +0"]
}

test "turning back on another hike's trail cuts it at the turn" {
  expect routes(["0,0 100,0 200,0", "0,2 100,2 0,2"]) == ["0,0 100,0 | 100,0 200,0", "+0 | -0"]
}

test "switchbacks aren't mistaken for turning back" {
  climb = each(
    "0,0 60,2,6 0,4,12 60,6,18",
    "0,0 100,0,5 100,4,5 0,4,10 0,8,10 100,8,15",
    "0,0 12,2,2 0,4,4 12,6,6 0,8,8",
  )
  expect routes([climb]) == [climb]
}

test "switchbacks that are climbed and then descended are one segment" {
  expect routes(["0,0 60,2,6 0,4,12 60,6,18 0,4,12 60,2,6 0,0"])
    == ["0,0 60,2,6 0,4,12 60,6,18 | -0"]
}

test "gentle switchbacks that are climbed and then descended keep their top arm" {
  expect routes(["0,0 67,7,2.4 21,10,4 67,7,2.4 0,0"]) == ["0,0 67,7,2 21,10,4 | -0"]
}

test "lines that cross at one height get one junction, right at the crossing" {
  (start, end) = each(("0,-51", "0,51"), ("-41,-41", "41,41"), ("-90,-30", "90,30"))
  expect routes(["-101,0 104,0", "{start} {end}"])
    == ["-101,0 0,0 | 0,0 104,0", "{start} 0,0 | 0,0 {end}"]
}

test "trails that cross just within the gap get a junction, though their nearest samples aren't" {
  found = routes(["-50,0,-10 50,0,10", "1,-51,-6.3 1,50,13.9"])
  expect found[0] == "-50,0,-10 1,0 | 1,0 50,0,10"
}

test "a hike that crosses itself gets a junction only at one height" {
  expect routes(["-50,0 50,0 50,50 0,50 0,-50"])
    == ["-50,0 0,0 | 0,0 50,0 50,50 0,50 0,0 | 0,0 0,-50"]
  over = "-50,0 50,0 50,50 0,50,6 0,-50,6"
  expect routes([over]) == [over]
}

test "a hike that stops short of a trail is led on to it, whichever came first" {
  expect routes(["-50,0 50,0", "1,60 1,7"]) == ["-50,0 1,0 | 1,0 50,0", "1,60 1,0"]
  expect routes(["1,60 1,7", "-50,0 50,0"]) == ["1,60 1,0", "-50,0 1,0 | 1,0 50,0"]
}

test "a round trip that nearly closes becomes a loop" {
  expect routes(["0,0 90,0 90,90 0,90 0,6"]) == ["0,0 90,0 90,90 0,90 0,0"]
}

test "hikes that touch at a summit get a junction" {
  expect routes(["-50,-50 0,0 50,-50", "-50,50 0,0 50,50"])
    == ["-50,-50 0,0 | 0,0 50,-50", "-50,50 0,0 | 0,0 50,50"]
}

test "a steep bridge gets no junction where it comes near the height of the path below" {
  bridge = "-40,0,17 40,0,-7"
  path = each("0,-50 0,50", "-40,-20 40,20", "0,-50 0,0 2,3,2")
  expect routes([bridge, path]) == [bridge, path]
  expect routes([path, bridge]) == [path, bridge]
}

test "a line at a height in between doesn't join a bridge to the path below" {
  between = each("-50,-50,3 50,50,3", "-47,-50,3 53,50,3")
  found = routes([between, "-50,0 50,0", "0,-50,6 0,50,6"])
  expect found[1].contains("|") != found[2].contains("|")
}

test "steps that climb from a path to the bridge above join both" {
  found = routes(["-50,0 50,0", "0,-50,6 0,50,6", each("5,0 0,5,6", "0,9,6 9,0", "15,0 0,15,6")])
  expect found.map(route => route.count("|")) == [1, 1, 0]
}

test "a trail that comes off a bridge and drops below another is shared all the way" {
  trail = "-100,0,6 0,0,6 30,0 100,0"
  (below, above) = ("0,-50 0,50", "30,-50,5 30,50,5")
  expect routes([trail, below, above, "-100,1,6 0,1,6 30,1 100,1"]) == [trail, below, above, "+0"]
}

test "a trail that comes off a bridge joins one that comes up from an underpass" {
  trails = ["-100,0,6 0,0,6 15,0,2 100,0,2", "15,-100 15,-15 15,0,2 15,100,2"]
  found = routes(trails + ["0,-8 0,50", "8,-15,5 60,-15,5"])
  expect found[0].count("|") == 1 and found[1].count("|") == 1
}

test "an end that overshoots a trail is trimmed" {
  expect routes(["-50,0 50,0", "1,60 1,-7"]) == ["-50,0 1,0 | 1,0 50,0", "1,60 1,0"]
  expect routes(["1,60 1,-7", "-50,0 50,0"]) == ["1,60 1,0", "-50,0 1,0 | 1,0 50,0"]
}

test "three trails that nearly cross at one place get one junction" {
  found = routes(["-50,0 50,0", "0,-50 0,50", "-47,-50 53,50"])
  expect found.map(route => route.count("|")) == [1, 1, 1]
}

test "hikes that start near each other share a trailhead" {
  expect routes(["0,0 100,0", "6,2 100,0", "-5,1 100,0"]) == ["0,0 100,0", "+0", "+0"]
}

test "a short hike of its own isn't collapsed" { expect routes(["0,0 6,0"]) == ["0,0 6,0"] }

test "lines that wobble around each other share the trail up to their fork" {
  found = routes(["0,0 200,0 200,-90", "0,4 50,-4 100,4 150,-4 180,0 200,4 200,90"])

  // The last 3 m are a little farther apart than the lines usually are.
  expect found[0] == "0,0 197,0 | 197,0 200,0 200,-90"
}

test "a kink between two trailheads is collapsed" {
  expect routes(["-90,0 0,0 7,3 1,5", "1,5 1,90", "0,0 0,-90"]).map(route => route.count("|"))
    == [0, 0, 0]
}

test "a shared stretch that's just longer than the tolerance is stored once" {
  expect routes(["-80,0 0,0 13,0 80,0", "0,60 0,0 13,0 13,-60"])[1] == "0,60 0,0 | +1 | 13,0 13,-60"
}

test "jitter during a rest adds neither trail nor junctions" {
  rest = "52,2 48,-2 50,0 47,2 53,-1 50,3 ".repeat(40)
  found = routes(["0,0 50,0 {rest} 50,0 100,0", "100,3 50,0 {rest} 0,3"])
  expect geo.length(line(found[0])) < 102.0 and found[1] == "-0"
}

test "hikes share a ladder or a lift, and the trail on each side of it" {
  lift = "0,0 100,0 100,0,20 150,80,20"
  expect routes([lift, lift]) == [lift, "+0"]
  ladder = "0,0 100,0 101,0,8 150,80,8"
  expect routes([ladder, "0,1 99,-1 99,-2,8 150,81,8"]) == [ladder, "+0"]
}

test "two sheer lines that cross at different heights aren't one ladder" {
  expect routes(["19.55,67.78,3.05 26.86,68.8,19.33", "22,68.78,5.96 17.86,66.52,16.35"])
    == ["20,68,3 27,69,19", "22,69,6 18,67,16"]
}

test "hikes that cross between lifts of their own get no junction" {
  (over, under) = ("-100,0,30 9,0,30 9,0 100,0", "0,-100 0,9 0,9,30 0,100,30")
  expect routes([over, under]) == [over, under]
}

test "a lift that two hikes drew a meter apart is shared" {
  lift = "-100,0 0,0 0,0,30 0,100,30"
  expect routes([lift, "-100,1 1,1 1,1,30 1,100,30"]) == [lift, "+0"]
}

test "hikes that are woven again by their journal take the same ways" (seed: u32) {
  var canvas = Canvas.new(seed), trails = List<List<Place>>(), journal = Journal.new()
  corners = List.filled_by(5, _ => {
    Place {
      x: canvas.between(0.0, 12.0),
      y: canvas.between(0.0, 12.0),
      z: canvas.between(0.0, 2.0),
    }
  })

  for _ in 0..2 { trails.push(corners[..2] + [corners[canvas.count(2, 4)]]) }
  laid = sampling.sample_all(canvas.member_lines(trails), canvas.limits, Room.empty()).tracks
  first = weave(laid, canvas.limits, Room.empty(), edit journal)
  again = weave(laid, canvas.limits, Room.empty(), edit journal)
  expect again.walks.map(walk => walk.map(spot => again.point(spot)))
    == first.walks.map(walk => walk.map(spot => first.point(spot)))
}
