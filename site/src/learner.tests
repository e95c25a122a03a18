// A record that an earlier build saved still opens.
import json
import test_tabs { css }
import ./helpers/browser { open_page }
import ./helpers/readings { figures_shown }

with test_tabs

// The page saved this when a newcomer finished the example check. It stays as text, so that no
// change to the types can change it too. "right_legs" is the figure that's shown as "Correct leg".
const after_the_example_check =
  `{"skills":{"short_step":{"level":5,"hits":0,"misses":0,"tests":0,"recent":[]},`
    + `"brief_stance":{"level":5,"hits":0,"misses":0,"tests":0,"recent":[]},"head_nod":{"level":5,`
    + `"hits":0,"misses":0,"tests":0,"recent":[]},"arched_back":{"level":5,"hits":0,"misses":0,`
    + `"tests":0,"recent":[]},"waits":{"short_step":0,"brief_stance":0,"head_nod":0,`
    + `"arched_back":0}},`
    + `"tally":[[{"truth":"sound","called":"sound"},13],[{"truth":{"sore":"left_hind"},`
    + `"called":{"sore":"left_hind"}},1],[{"truth":"sound","called":{"sore":"right_hind"}},1],`
    + `[{"truth":{"sore":"right_hind"},"called":{"sore":"left_hind"}},1],`
    + `[{"truth":{"sore":"left_front"},"called":{"sore":"left_front"}},1],[{"truth":"sound",`
    + `"called":{"sore":"left_front"}},1],[{"truth":{"sore":"left_hind"},"called":"sound"},1],`
    + `[{"truth":{"sore":"right_hind"},"called":{"sore":"right_front"}},1]],`
    + `"recent":[{"truth":"sound","called":"sound"},{"truth":"sound","called":"sound"},`
    + `{"truth":{"sore":"left_hind"},"called":{"sore":"left_hind"}},{"truth":"sound",`
    + `"called":"sound"},{"truth":"sound","called":{"sore":"right_hind"}},{"truth":"sound",`
    + `"called":"sound"},{"truth":{"sore":"right_hind"},"called":{"sore":"left_hind"}},`
    + `{"truth":{"sore":"left_front"},"called":{"sore":"left_front"}},{"truth":"sound",`
    + `"called":"sound"},{"truth":"sound","called":"sound"},{"truth":"sound",`
    + `"called":{"sore":"left_front"}},{"truth":"sound","called":"sound"},{"truth":"sound",`
    + `"called":"sound"},{"truth":{"sore":"left_hind"},"called":"sound"},{"truth":"sound",`
    + `"called":"sound"},{"truth":"sound","called":"sound"},{"truth":"sound","called":"sound"},`
    + `{"truth":"sound","called":"sound"},{"truth":"sound","called":"sound"},`
    + `{"truth":{"sore":"right_hind"},"called":{"sore":"right_front"}}],"correct_on_first_pass":15,`
    + `"check":{"id":"6a3bb0b6-8104-4b93-a81b-70cc762ab8d1","herd":[{"look":{"name":"Bramble",`
    + `"coat":"holstein","size":110,"markings":0},"heading":"leftward","condition":"sound"},`
    + `{"look":{"name":"Buttercup","coat":"ayrshire","size":109,"markings":0},`
    + `"heading":"rightward","condition":"sound"},`
    + `{"look":{"name":"Clover","coat":"jersey","size":108,"markings":0},"heading":"leftward",`
    + `"condition":{"lame":["left_hind",{"short_step":5,"brief_stance":5,"head_nod":5,`
    + `"arched_back":5}]}},`
    + `{"look":{"name":"Damson","coat":"swiss","size":107,"markings":0},"heading":"rightward",`
    + `"condition":"sound"},`
    + `{"look":{"name":"Dolly","coat":"belted","size":106,"markings":0},"heading":"leftward",`
    + `"condition":"sound"},`
    + `{"look":{"name":"Fern","coat":"guernsey","size":105,"markings":0},"heading":"rightward",`
    + `"condition":"sound"},`
    + `{"look":{"name":"Hazel","coat":"holstein","size":104,"markings":0},"heading":"leftward",`
    + `"condition":{"lame":["right_hind",{"short_step":3,"brief_stance":0,"head_nod":0,`
    + `"arched_back":3}]}},`
    + `{"look":{"name":"Juniper","coat":"ayrshire","size":103,"markings":0},"heading":"rightward",`
    + `"condition":{"lame":["left_front",{"short_step":0,"brief_stance":4,"head_nod":0,`
    + `"arched_back":0}]}},`
    + `{"look":{"name":"Mabel","coat":"jersey","size":102,"markings":0},"heading":"leftward",`
    + `"condition":"sound"},`
    + `{"look":{"name":"Maple","coat":"swiss","size":101,"markings":0},"heading":"rightward",`
    + `"condition":"sound"},`
    + `{"look":{"name":"Marigold","coat":"belted","size":100,"markings":0},"heading":"leftward",`
    + `"condition":"sound"},`
    + `{"look":{"name":"Meg","coat":"guernsey","size":99,"markings":0},"heading":"rightward",`
    + `"condition":"sound"},`
    + `{"look":{"name":"Myrtle","coat":"holstein","size":98,"markings":0},"heading":"leftward",`
    + `"condition":"sound"},`
    + `{"look":{"name":"Nettle","coat":"ayrshire","size":97,"markings":0},"heading":"rightward",`
    + `"condition":{"lame":["left_hind",{"short_step":0,"brief_stance":0,"head_nod":1,`
    + `"arched_back":0}]}},`
    + `{"look":{"name":"Olive","coat":"jersey","size":96,"markings":0},"heading":"leftward",`
    + `"condition":"sound"},`
    + `{"look":{"name":"Pearl","coat":"swiss","size":95,"markings":0},"heading":"rightward",`
    + `"condition":"sound"},`
    + `{"look":{"name":"Poppy","coat":"belted","size":94,"markings":0},"heading":"leftward",`
    + `"condition":"sound"},`
    + `{"look":{"name":"Primrose","coat":"guernsey","size":93,"markings":0},"heading":"rightward",`
    + `"condition":"sound"},`
    + `{"look":{"name":"Rosie","coat":"holstein","size":92,"markings":0},"heading":"leftward",`
    + `"condition":"sound"},`
    + `{"look":{"name":"Sorrel","coat":"ayrshire","size":91,"markings":0},"heading":"rightward",`
    + `"condition":{"lame":["right_hind",{"short_step":2,"brief_stance":2,"head_nod":2,`
    + `"arched_back":2}]}}],"calls":["sound","sound",{"sore":"left_hind"},"sound",`
    + `{"sore":"right_hind"},"sound",{"sore":"left_hind"},{"sore":"left_front"},"sound","sound",`
    + `{"sore":"left_front"},"sound","sound","sound","sound","sound","sound","sound","sound",`
    + `{"sore":"right_front"}],"is_sent_in":false},`
    + `"past_checks":[{"finished":"2027-03-01T09:00:00.000252Z","score":{"caught":{"count":4,`
    + `"among":5},"right_legs":{"count":2,"among":4},"false_alarms":{"count":2,"among":15},`
    + `"caught_by_strength":[{"count":0,"among":1},{"count":1,"among":1},{"count":1,"among":1},`
    + `{"count":1,"among":1},{"count":1,"among":1}]}}],"cows_checked":20,"owes_notice":false}`

test "a saved report opens with no notice, and its check is listed with its figures" {
  set_time_limit(1m)
  tab = open_page(saved_text: after_the_example_check)
  expect tab.count(css(".unread")) == 0
  tab.click("Herd check")
  expect figures_shown(tab) == ["4 of 5", "2 of 4", "2 of 15"]
  tab.click("Your record")
  expect tab.texts(css(".past-checks td"))
    == ["Mar 1, 2027, 9:00 AM", "4 of 5", "2 of 4", "2 of 15"]
  expect tab.count(css(".unread")) == 0
}

test "a saved report is written back as it was, so an earlier build can still read it" {
  expect json.encode(json.decode<Progress>(after_the_example_check)) == after_the_example_check
}
