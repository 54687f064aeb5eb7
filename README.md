# Jeepney route change hearings

An HTTP service that works out which drivers' associations may object to a route change and which neighborhoods would lose their ride, then carries the change through a hearing.
