// Walks to try the checker on. All the places are made up, and all but the last walk are flawed.

pub data Sample { key id: Text, text: Text }

const heron_crag = """
  Heron Crag and the Old Mill
  Distance: 8 km

  Start at the village hall, at 120 m. Head north along Mill Lane for 900 m. At the chapel, turn left and go east for 700 m, keeping the river on your right.

  Bear left and climb for 1.2 km to Heron Crag, at 410 m. Enjoy the view!

  Turn right and descend for 800 m to the tarn, at 460 m. The path zigzags down through the larches for 900 m to the ford, at 210 m.

  Head south-west for 700 m, dropping to 150 m. Bear right at the old mill and walk west for 1.5 km, down to the hall at 120 m.
  """

const smugglers = """
  Smugglers’ Cove (3 miles)

  1. Start at the lifeboat station, at 20 ft.
  2. Walk west along the level sea wall for half a mile.
  3. Bear right and climb 200 ft for 600 yards to the lookout, at 320 ft.
  4. Cross the stile and continue south for 1¼ miles.
  5. Turn left and descend for ¾ mile to the cove, at 10 ft.
  6. Note: do not cross the sands if the tide is coming in.
  7. Turn sharp right and head north-west for 500 yards.
  8. Bear right and follow the lane for a mile, up to the station at 20 ft.
  """

const bluebell = """
  The Chairman’s Bluebell Ramble

  This 5 km walk starts at the Fox and Hounds, at 85 m. Set off east across the flat green for 600 m. Turn right and climb for 700 m to the beech wood, at 40 m. You have now walked 2 km.

  Potter about until you find Gerald’s favourite oak. Turn left and walk 400 m. Head west for 1.1 km, climbing to the folly at 110 m.

  Turn right and follow the winding brook for 900 m. Head north-east for 500 m, down to the footbridge at 85 m. Turn right and go north-west for 800 m to the pub.
  """

const drovers = """
  Drovers’ Way, in club shorthand
  Distance: 5 km

  Start at the market cross, grid ref SO 512 746. Head north for 800 m. TL at the stile and go east for 600 m.

  X the footbridge and SO for 400 m. Ignore all side turnings. Head south for 900 m.

  TR at the barn and walk 700 m. BL and head north-west for 500 m. TR and follow the lane for 300 m to the inn.
  """

const three_tarns = """
  Three Tarns Horseshoe
  Distance: 9 km
  Total ascent: 520 m

  Start at the quarry car park, at 180 m. Head north-west for 1.4 km, climbing to Low Tarn at 340 m. Bear right and climb 220 m for 1.5 km to Middle Tarn, at 560 m.

  Turn right and go east for 1 km, up to the summit (700 m). Stop for lunch. Continue east for 1 km, descending to High Tarn at 610 m.

  Bear right and descend for 700 m to the sheepfold, at 480 m. Turn right and head south-west for 2.1 km, dropping to 250 m. Bear left and follow the wall south for 1 km, down to the car park at 180 m.
  """

pub const samples: List<Sample> = [
  Sample { id: "heron-crag", text: heron_crag },
  Sample { id: "smugglers", text: smugglers },
  Sample { id: "bluebell", text: bluebell },
  Sample { id: "drovers", text: drovers },
  Sample { id: "three-tarns", text: three_tarns },
]
