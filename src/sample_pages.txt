== Getting started / Your first day
Welcome! Come to {{Office address}} at 9:30, and ask for {{Office manager}}.
# Before lunch
1. Collect your badge from the front desk.
2. Set up your laptop. If it misbehaves, write to {{IT help address}}.
3. Meet your team, who will take you out to eat.
> Running late, or lost? Call the front desk on 555.0100.
== Getting started / Who to ask
Start with the front desk, on {{Front desk number}}. They know who knows.
- Desks, keys and deliveries: {{Office manager}}
- Laptops and passwords: help@example.com
- Pay and leave: your own manager
- Lost property: Ms Whitfield, on 555 0177
== The building / Visitors
Tell the front desk about a visitor a day ahead, on {{Front desk number}}.
# When they arrive
Meet them in the lobby, and stay with them. The guest Wi-Fi password is {{Guest Wi-Fi password}}.
# Groups
The large meeting room seats 25. For a bigger group, Dana Whitfield can book the hall downstairs, which holds 250.
== The building / Parking and bikes
The garage under {{Office address}} costs {{Daily parking fee}} a day.
# Cars
Pay at the machine by the elevator before you drive out. It takes exactly $12.00, and gives no change. A lost ticket costs $120.
If your visitor drives, we refund their $10 at the front desk.
# Bikes
The bike room is free. Ask Priya for a key.
== Time and money / Time off
Everyone gets {{Vacation days}} days of paid vacation a year, as well as public holidays.
# If you're sick
Stay home. Tell your manager, or call 555-0142 and the front desk will pass it on.
== Time and money / Travel and expenses
When you travel for work, you can spend up to {{Daily meal allowance}} a day on meals.
# Claiming it back
1. Keep every receipt.
2. Send them to {{Office manager}} within a month.
> Anything over 45 dollars a day needs your manager's approval first.
