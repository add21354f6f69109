# Stack Force Answers

An HTTP service that answers racking and uplift queries for deck stacks, and files each answer under a canonical key.
