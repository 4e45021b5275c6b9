// Seeds whose stones are known to suit the ends of each size's range of samples. Such stones are
// too rare to search for while the solver waits: about one large stone in 75 can have 4 samples.
//
// Each list has the lowest seeds that suit, leaving out any that repeats an earlier one's stone.
part of seed_search

// For any number in the size's range, at least one of these two stones can have it.
fn reserve_seeds(size: StoneSize, random_seed: u64) -> List<u64> {
  [one_of(sparse_seeds(size), random_seed), one_of(roomy_seeds(size), random_seed)]
}

fn one_of(seeds: [u64], random_seed: u64) -> u64 { seeds[Int(random_seed % u64(seeds.size))] }

// These can have any number from the least to the middle of the range.
fn sparse_seeds(size: StoneSize) -> List<u64> {
  match size {
    :small => [
      211, 234, 411, 412, 530, 568, 619, 683, 794, 818, 996, 1038, 1280, 1371, 1533, 1600, 1645,
      2108, 2452, 2501,
    ]
    :medium => [
      73, 186, 226, 280, 297, 301, 334, 336, 472, 477, 553, 587, 622, 652, 854, 855, 978, 1057,
      1092, 1364,
    ]
    :large => [
      135, 219, 329, 334, 514, 773, 787, 799, 804, 855, 860, 968, 1115, 1153, 1155, 1323, 1446,
      1515, 1623, 1681, 1760, 1797, 1845, 1864, 1873, 1951, 2010, 2051, 2199, 2237, 2321, 2414,
      2495, 2597, 2603, 2670, 2721, 2759, 2767, 2874, 2905, 3063, 3278, 3280, 3317, 3361, 3407,
      3838, 4026, 4291, 4421, 4549, 4699, 4993, 5282, 5303, 5340, 5502, 5517, 5704, 5709, 5813,
      5822, 5853, 5948, 5991, 5998, 6014, 6036, 6059, 6201, 6277, 6367, 6475, 6706, 7054, 7420,
      7486, 7489, 7552, 7572, 7582, 7649, 7724, 7881, 7906, 7917, 8040, 8160, 8166, 8330, 8336,
      8518, 8520, 8574, 8837, 8882, 8929, 8986, 9038,
    ]
  }
}

// These can have any number from the middle of the range to the most.
fn roomy_seeds(size: StoneSize) -> List<u64> {
  match size {
    :small => [
      10, 75, 87, 112, 795, 914, 989, 1179, 1226, 1262, 1429, 1530, 1558, 1684, 1695, 1711, 1864,
      1906, 1965, 2073,
    ]
    :medium => [3, 6, 7, 8, 10, 14, 15, 16, 19, 20, 22, 24, 25, 29, 36, 41, 44, 48, 49, 53]
    :large => [
      10, 48, 53, 61, 78, 87, 119, 156, 260, 267, 329, 334, 347, 366, 374, 384, 430, 475, 519, 583,
      599, 614, 627, 715, 726, 752, 765, 770, 774, 777, 795, 803, 824, 842, 845, 855, 860, 863, 903,
      931, 936, 967, 983, 1019, 1042, 1133, 1153, 1154, 1179, 1201, 1202, 1224, 1256, 1288, 1301,
      1325, 1330, 1386, 1399, 1408, 1410, 1437, 1446, 1470, 1511, 1523, 1527, 1543, 1634, 1649,
      1657, 1667, 1679, 1682, 1684, 1695, 1702, 1711, 1760, 1797, 1827, 1833, 1864, 1873, 1892,
      1894, 1902, 1952, 1961, 1965, 1976, 1999, 2021, 2048, 2064, 2096, 2203, 2260, 2282, 2296,
    ]
  }
}
