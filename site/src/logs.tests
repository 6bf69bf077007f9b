// Long logs for page tests to open. Each has one purpose, so renewing one can't break another's
// tests.
import ./rules/players { letters, play, run_job, winning_patches }
import ./rules/site { Site }

// Moves that earn three stars under today's rules, up to the call for the last storm.
pub fn winning(site: Site) -> Text {
  var calms = List<Text>()
  _ = play(site, (edit season) => {
    moves = winning_patches(site).flat_map(patch => run_job(edit season, patch).moves)
    calms.push(letters(moves))
  })

  calms.join("!.")
}

// A first calm at The Crescent that spends all the straw on squares. With no more work, it earns
// two stars.
pub const busy_calm = """
  neesswwnneeeesswwnneeeesswwnneennwwsseeeennwwsseesswwnneeeennwwsseesswwnneeeennwwsssswwsse
  enneesswwnnwwwwsseennwwwwsseennsseesswwnnwwsseennwwwwnneesseeeesseesswwnneennwwsseeeennwws
  seesswwnnnnnnnnnnwwwwnneesswwwwnneesswwwwsseennsssssswwsseenneesseesswwnnnnwwwwwwnneessnnn
  nwwnneessnneenneeeeeennwwsseesswwnneeeesswwnneeeesswwnnwwnneesseennwwsssssswwsssssssseessw
  wnneeeesswwnneennwwssnnenws
  """

// A save from older rules, which won at The Crescent. A few of its moves are now refused, which is
// what it's for, so never renew it.
pub const old_save = """
  neesswwnneeeesswwnneeeesswwnneennwwsseeeennwwsseesswwnneeeennwwsseesswwnneeeennwwsssswwsse
  enneesswwnnwwwwsseennwwwwsseennsseesswwnnwwsseennwwwwnneesseeeesseesswwnneennwwsseeeennwws
  seesswwnnnnnnnnnnwwwwnneesswwwwnneesswwwwsseennsssssswwsseenneesseesswwnnnnwwwwwwnneessnnn
  nwwnneessnneenneeeeeennwwsseesswwnneeeesswwnneeeesswwnnwwnneesseennwwsssssswwsssssssseessw
  wnneeeesswwnneennwwssnnenws!.nnnnwwnnnnnnnneeeeeeeesswwnneeeesswwnnwwwwsssswwsswwsssssssse
  eeeeeeeeesswwnneeeesswwnnwneswwneswwneswwneswwneswwnnwnwnnnwwnnnnnnwwwneswwwwswsenwneswwse
  nneeeenwsneenwsneeeeeeeeeeeenwswneseenwswwwwsenwwsssswwwwwwwwwwwwwwswsenswsenswsenswsensse
  eswneeesseeswneeeeeeeeesseeeeeeeeeennwwsseeeennwwsseesswwnnnneennwwssnneennwwssnneennwwssn
  neennwwssnneennwwssnneennwwssnneennwwssnneennwwsssssssssssssssssssseesswwnnwwnneesswwsseen
  nnnnnwwnneessnnwwnneessnnwwnneessnnwwnneessnnwwnneess!.sssssssssswwwwwwwwwwwwwwwwwwwwnnees
  seeeeeeeeeeeeeeenwseenwsnennnnnnnnnnneennwwnesweennwwsseesswwnnnneennwwsswwnneesswwsseenns
  swwsseennsswwsseennsswwsseennsswwsseennsswwsseennsswwsseennsswwsseennsssswwsseennwwwwsseen
  nnnwwnneessnnwwnneessnnwwnneessnnwwnneessnnwwnneessnnwwnneessnnnnwwnneessnnwwnneesseeeeeee
  nwseswnnenwssseswnseswnseswnseswnseswnseswnseswnseswnseswnseswnseswnseswnseswnseswnseswnse
  swnseswnseswnseswn!.nnnnnnnnnnnnnnnnnwwwwwwwwwwwwsseenneeeesseesswwnneesssssswwsseennwwwwn
  neesswwsseennnnwwnneessnnwwnneess!
  """
