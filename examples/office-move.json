{
  "start": "2027-03-01",
  "holidays": ["2027-03-26", "2027-03-29"],
  "tasks": [
    {"id": 1, "name": "Sign the lease", "days": 2},
    {"id": 2, "name": "Design the floor plan", "days": 5, "after": [{"task": 1}]},
    {"id": 3, "name": "Get the building permit", "days": 1, "after": [{"task": 2}]},
    {"id": 4, "name": "Order furniture", "days": 2, "after": [{"task": 2}]},
    {"id": 5, "name": "Order the internet line", "days": 1, "after": [{"task": 1}]},
    {"id": 6, "name": "Build partitions", "days": 8, "after": [{"task": 3, "wait": 10}]},
    {"id": 7, "name": "Run cables", "days": 4, "after": [{"task": 6}]},
    {"id": 8, "name": "Paint", "days": 3, "after": [{"task": 6}]},
    {"id": 9, "name": "Assemble furniture", "days": 3, "after": [{"task": 4, "wait": 21}, {"task": 8, "wait": 2}]},
    {"id": 10, "name": "Connect the network", "days": 2, "after": [{"task": 5, "wait": 30}, {"task": 7}]},
    {"id": 11, "name": "Tell clients", "days": 2, "after": [{"task": 1}], "deadline": "2027-03-19"},
    {"id": 12, "name": "Pack", "days": 4, "after": [{"task": 2}]},
    {"id": 13, "name": "Move", "days": 2, "after": [{"task": 9}, {"task": 10}, {"task": 12}]},
    {"id": 14, "name": "Hand back the old keys", "days": 1, "after": [{"task": 13}, {"task": 11}], "deadline": "2027-04-16"}
  ]
}
