// The moves with which one of the simple players earns three stars at The Crescent, up to the call
// for the last storm.
pub const log = """
  neesswwnneeeesswwnneeeesswwnneennwwsseeeennwwsseesswwnneeeennwwsseesswwnneeeennwwsssswwsse
  enneesswwnnwwwwsseennwwwwsseennsseesswwnnwwsseennwwwwnneesseeeesseesswwnneennwwsseeeennwws
  seesswwnnnnnnnnnnwwwwnneesswwwwnneesswwwwsseennsssssswwsseenneesseesswwnnnnwwwwwwnneessnnn
  nwwnneessnneenneeeeeennwwsseesswwnneeeesswwnneeeesswwnnwwnneesseennwwsssssswwsssssssseessw
  wnneeeesswwnneennwwssnnenws!.nnnnwwnnnnnnnneeeeeeeesswwnneeeesswwnnwwwwsssswwsswwsssssssse
  eeeeeeeeesswwnneeeesswwnnwneswwneswwneswwneswwneswwnnwnwnnnwwnnnnnnwwwneswwneswwwswsenwnes
  wwsenswwwswsenswsenswsenswsensseeswneeesseeswnennnnnnnnnnneenwsneeeeeeeeeeeenwswneswwnesww
  seneeeenwseeennwwsseeeennwwsseeeennwwsseesswwnnnneennwwsssssseesswwnnsseesswwnnsseesswwnns
  seesswwnnsseesswwnnsseesswwnnsseesswwnnsseesswwnnwwnneesswwsseennnnwwnneessnnwwnneessnnwwn
  neess!.sssswwwwwwwwwwwwwwwwwwwwnneessnnnneeeeenwseesesesseeeeeeenwseenwsnennnnneennwwssnne
  ennwwssnneennwwssnneennwwssnnnneennwwsswwnneesssswwsseennsswwsseennsswwsseennsswwsseennssw
  wsseennsswwsseennsswwsseennsssswwsseennwwwwsseennnnwwnneessnnwwnneessnnwwnneessnnwwnneessn
  nwwnneessnnwwnneessnnnnwwnneessnnwwnneesseeeeeeenwseswnnenwssseswnseswnseswnseswnseswnsesw
  nseswnseswnseswnseswnseswnseswnseswnseswnseswnseswnseswnseswnseswn!.nnnwwwwwwwwwwwwnnwnwnw
  wwwnneesswwwwnneesswwwwnneessnnwwnneesseennwwsseeeennwwssnneennwwsseeeennwwsseeeennwwssnne
  ennwwsseeeesswwnnsseesswwnneeeesswwnnnnwwwwwwnneesswwwwwwsseennwwnneesseennwwsswwwwsseennw
  wwwsseennnneeeeeeeennwwssnneeeeeeeeeesswwnnwwwwssseswnssswwwwsssssssseeeeenenwsseeeeeeennw
  wnneessnnwwnneessnnwwnneessnnwwnneessnnwwnneesswwwwnneesswwsseennsswwsseennsswwsseennsswws
  seenn
  """
