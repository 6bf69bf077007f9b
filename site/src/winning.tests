// Moves that earn three stars at The Crescent, up to the call for the last storm. One of the simple
// players made them under older rules, so a few are now refused, as an old save's may be.
pub const log = """
  neesswwnneeeesswwnneeeesswwnneennwwsseeeennwwsseesswwnneeeennwwsseesswwnneeeennwwsssswwsse
  enneesswwnnwwwwsseennwwwwsseennsseesswwnnwwsseennwwwwnneesseeeesseesswwnneennwwsseeeennwws
  seesswwnnnnnnnnnnwwwwnneesswwwwnneesswwwwsseennsssssswwsseenneesseesswwnnnnwwwwwwnneessnnn
  nwwnneessnneenneeeeeennwwsseesswwnneeeesswwnneeeesswwnnwwnneesseennwwsssssswwsssssssseessw
  wnneeeesswwnneennwwssnnenws!.nnnnwwnnnnnnnneeeeeeeesswwnneeeesswwnnwwwwsssswwsswwsssssssse
  eeeeeeeeesswwnneeeesswwnnwneswwneswwneswwneswwneswwnnwnwnnnwwnnnnnnwwwneswwwwswsenwneswwse
  nneeeenwsneenwsneeeeeeeeeeeenwswneseenwswwwwsenwwsssswwwwwwwwwwwwwwswsenswsenswsenswsensse
  eswneeesseeswneeeeeeeeesseeeeeeeeeennwwsseeeennwwsseesswwnnnneennwwssnneennwwssnneennwwssn
  neennwwssnneennwwssnneennwwssnneennwwssnneennwwsssssssssssssssssssseesswwnnwwnneesswwsseen
  nnnnnwwnneessnnwwnneessnnwwnneessnnwwnneessnnwwnneess!.sssssssssswwwwwwwwwwwwwwwwwwwwnnees
  seeeeeeeeeeeeeeenwseenwsnennnnnnnnnnneennwwnesweennwwsseesswwnnnneennwwsswwnneesswwsseenns
  swwsseennsswwsseennsswwsseennsswwsseennsswwsseennsswwsseennsswwsseennsssswwsseennwwwwsseen
  nnnwwnneessnnwwnneessnnwwnneessnnwwnneessnnwwnneessnnwwnneessnnnnwwnneessnnwwnneesseeeeeee
  nwseswnnenwssseswnseswnseswnseswnseswnseswnseswnseswnseswnseswnseswnseswnseswnseswnseswnse
  swnseswnseswnseswn!.nnnnnnnnnnnnnnnnnwwwwwwwwwwwwsseenneeeesseesswwnneesssssswwsseennwwwwn
  neesswwsseennnnwwnneessnnwwnneess
  """
