# stretches
A shared arena that gives each thread a private stretch, sized from its recent appetite.
