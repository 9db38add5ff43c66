# Pack Size Purchase Planner

An HTTP service on Postgres that turns a building job's takeoff into the cheapest packs that cover it.
