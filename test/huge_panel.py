#!/usr/bin/env python3
# With --max-steps 0, the built command settles two-pole breakers that nearly fill two columns of
# 2,000 slots within 10 seconds.
from support import allocate, breaker, free_slots, poles_of, regular_panel, slots_of


def check_settled(panel, allocation):
    """Checks that no move or swap gives a smaller gap, and that no breaker can be lifted, in a
    nearly full panel whose columns run A, B, A and so on."""
    placed = [(poles_of(each), each["column"], each["row"]) for each in allocation["placements"]]

    def lead(poles, row):
        """Returns how much more the breaker puts on A than on B."""
        return (poles[0] - sum(poles[1:])) * (1 if row % 2 else -1)

    free = free_slots(panel, allocation["placements"])
    total = sum(lead(poles, row) for poles, _, row in placed)
    leads = [(lead(poles, 0), lead(poles, 1)) for poles, _, _ in placed]

    for index, (poles, column, row) in enumerate(placed):
        room = free | slots_of(poles, column, row)
        rest = total - lead(poles, row)
        for place in room:
            if slots_of(poles, *place) <= room:
                after = rest + lead(poles, place[1])
                assert abs(after) >= abs(total), ("move", index, place)
                assert place[1] >= row or after != total, ("lift", index, place)

        for other, (its_poles, its_column, its_row) in enumerate(placed[:index]):
            gain = leads[other][row % 2] - leads[other][its_row % 2]
            if abs(rest + leads[index][its_row % 2] + gain) < abs(total):
                one, two = slots_of(poles, its_column, its_row), slots_of(its_poles, column, row)
                both_rooms = room | slots_of(*placed[other])
                assert one & two or not one | two <= both_rooms, ("swap", index)


panel = regular_panel(2, 2000)
new = [breaker(500, 500 + i % 7) for i in range(1998)] + [breaker(4)]
check_settled(panel, allocate(panel, new, max_steps=0))
