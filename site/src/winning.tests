// The moves with which one of the simple players earns three stars at The Crescent, up to the call
// for the last storm.
pub const log = """
  neesswwnneeeesswwnneeeesswwnneennwwsseeeennwwsseesswwnneeeennwwsseesswwnneeeennwwsssswwsse
  enneesswwnnwwwwsseennwwwwsseennsseesswwnnwwsseennwwwwnneesseeeesseesswwnneennwwsseeeennwws
  seesswwnnnnnnnnnnwwwwnneesswwwwnneesswwwwsseennsssssswwsseenneesseesswwnnnnwwwwwwnneessnnn
  nwwnneessnneenneeeeeennwwsseesswwnneeeesswwnneeeesswwnnwwnneesseennwwsssssswwsssssssseessw
  wnneeeesswwnneennwwssnnenws!.nnnnwwnnnnnnnneeeeeeeesswwnneeeesswwnnwwwwsssswwsswwsssssssse
  eeeeeeeeesswwnneeeesswwnnwneswwneswwneswwneswwneswwnnwnwnnnwwnnnnnnwwwneswwwwswsenwneswwse
  nneeeenwsneenwsneeeeeeeeeeeenwswneseenwswwwwsenwwsssswwwwwwwwwwwwwwswsenswsenswsenswsensse
  eswneeesseeswneeeeeeeeesseeeeeeeeeennwwsseeeennwwsseesswwnnnneennwwssnneennwwssnneennwwssn
  neennwwssnneennwwssnneennwwssnneennwwssnneennwwsssssssssssssssssssseesswwnnwwnneesswwsseen
  nnnnnwwnneessnnwwnneessnnwwnneessnnwwnneessnnwwnneess!.sssssssssswwwwwwwwwwwwwwwwwwwwnnees
  seeeeeeeeeeeeeeenwseenwsnennnnnnnnnnneennwwnesweennwwsseesswwnnnneennwwsswwnneesswwsseenns
  swwsseennsswwsseennsswwsseennsswwsseennsswwsseennsswwsseennsswwsseennsssswwsseennwwwwsseen
  nnnwwnneessnnwwnneessnnwwnneessnnwwnneessnnwwnneessnnwwnneessnnnnwwnneessnnwwnneesseeeeeee
  nwseswnnenwssseswnseswnseswnseswnseswnseswnseswnseswnseswnseswnseswnseswnseswnseswnseswnse
  swnseswnseswnseswn!.nnnnnnnnnnnnnnnnnwwwwwwwwwwwwsseenneeeesseesswwnneesssssswwsseennwwwwn
  neesswwsseennnnwwnneessnnwwnneess
  """
