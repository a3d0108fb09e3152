import ./helpers {
  Close, Smalls, Tweak, asking, asking_close, asking_with_members, five, options_near,
  right_by_trying,
}

fn is_read(text: Str) -> Bool { json.try_decode<Options>(text) is not none }

test is_read {
  `[{}, {"none_of_these": true}]`                => true
  `[{"follow": [2, 1]}, {"follow": [1], "either": [[1, 2], [3, 1]]}]` => true
  `[{}]`                                         => false
  `[{}, {"follow": [1]}, {"follow": [2]}, {"follow": [3]}, {"follow": [4]}, {"follow": [5]}]` => true
  `[{}, {"follow": [1]}, {"follow": [2]}, {"follow": [3]}, {"follow": [4]}, {"follow": [5]}, {"follow": [6]}]` => false
  `[{}, {"follow": [0]}]`                        => false
  `[{}, {"either": [[1, 11]]}]`                  => false
  `[{}, {"follow": [1, 2, 1]}]`                  => false
  `[{}, {"either": [[1, 1]]}]`                   => false
  `[{}, {"either": [[1, 2], [2, 1]]}]`           => false
  `[{}, {"either": [[1]]}]`                      => false
  `[{}, {"either": [[1, 2, 3]]}]`                => false
  `[{}, {"none_of_these": true, "follow": [1]}]` => false
  `[{}, {"follow": [], "either": []}]`           => false
  `[{}, {"none_of_these": false}]`               => false
  `[{"none_of_these": true}, {"none_of_these": true}]` => false
  `[{"follow": [1, 2]}, {"follow": [2, 1]}]`     => false
  `[{"either": [[1, 2], [3, 4]]}, {"either": [[4, 3], [1, 2]]}]` => false
}

fn right_of_five(given: Str, conclusions: Str, groups_have_members: Bool) -> Int? {
  find_right(five(), asking(given, conclusions, groups_have_members: groups_have_members))
}

test right_of_five {
  "all a b, all b c", "all a c, some_not a c", true  => 1
  "all a b, all b c", "all c a, maybe all c a", true => 2
  "some a b, some b c", "some a c, no c a", true     => 3
  "some a b, some b c", "all a c, no a c", true      => 4
  "all a b", "some a b, some b a", true              => 5
  "all a b", "some a c, no a c, some a b", true      => none
}

test "none of these is right only if no other option is, wherever it stands" {
  offered: Options = [Option { none_of_these: true }, Option { follow: [1] }]
  expect find_right(offered, asking_with_members("all a b", "some a b")) == 2
  expect find_right(offered, asking_with_members("all a b", "all b a")) == 1
}

test "the right option is the only one that trying every world finds right" (
  smalls: Smalls,
  conclusions: [Close; 4],
  groups_have_members: Bool,
  tweaks: [Tweak; 3],
) {
  question = asking_close(smalls, conclusions, groups_have_members)
  offered = options_near(question, tweaks)
  expect right_by_trying(offered, question)
    == if find_right(offered, question) is some(number) { [number] } else { List<Int>() }
}

fn words_of(option: Str, conclusions: Int) -> Text {
  json.decode<Option>(option).in_words(conclusions)
}

test words_of {
  `{}`, 1                                     => "I does not follow"
  `{}`, 3                                     => "none follows"
  `{"follow": [1]}`, 1                        => "I follows"
  `{"follow": [3, 1, 2]}`, 3                  => "all follow"
  `{"follow": [2, 1]}`, 3                     => "only I and II follow"
  `{"follow": [10, 4, 9]}`, 10                => "only IV, IX and X follow"
  `{"either": [[3, 2]]}`, 3                   => "either II or III follows"
  `{"either": [[4, 3], [1, 2]]}`, 4           => "either I or II and either III or IV follow"
  `{"follow": [1], "either": [[2, 3]]}`, 3    => "only I and either II or III follow"
  `{"follow": [4, 1], "either": [[2, 3]]}`, 4 => "only I, IV and either II or III follow"
  `{"none_of_these": true}`, 2                => "none of these"
}

test "options that say different things never read the same" {
  conclusions = each(1..=4)
  var all: List<Option> = [Option {}]
  for last in 1..=conclusions {
    all.append(all.map(option => Option { ..option, follow: option.follow + [last] }))
    for first in 1..last {
      all.append(all.map(option => Option { ..option, either: option.either + [(first, last)] }))
    }
  }

  all.push(Option { none_of_these: true })
  expect Set.of(all.map(option => option.in_words(conclusions))).size == all.size
}
