"""What a match adds to a team's row."""

# GD is goal difference, which the key speaks of but the table doesn't show.
P, W, D, L, F, A, PTS, GD = range(8)


def earned(score):
    """A score has the team's own goals first, and is None if the match hasn't been played."""
    if score is None:
        return (0,) * 8
    ours, theirs = score
    won, drawn = ours > theirs, ours == theirs
    return (1, won, drawn, ours < theirs, ours, theirs, 3 * won + drawn, ours - theirs)
