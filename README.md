# detour

A Stet package that says, for each link on a shortest route or a minimum spanning tree, what replaces it when it fails and how far its price can move first. SPEC.md has the brief.
