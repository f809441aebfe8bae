#include <string.h>
#include "equip.h"

static int same_name(const char *a, const char *b)
{
  return a && b && strcmp(a, b) == 0;
}

static const struct eq_effect *effect_of(const struct eq_hero *hero, struct eq_active active)
{
  return &hero->gear[active.slot]->effects[active.index];
}

/* An item works if the hero has its level. A working two-handed weapon shuts off the shield. */
static int works(const struct eq_hero *hero, int slot)
{
  const struct eq_item *item = hero->gear[slot];

  if (!item || item->level > hero->level) return 0;
  if (slot == EQ_SHIELD && works(hero, EQ_WEAPON) && hero->gear[EQ_WEAPON]->two_handed) return 0;
  return 1;
}

static int count_pieces(const struct eq_hero *hero, const char *set)
{
  int slot, count = 0;

  for (slot = 0; slot < EQ_SLOTS; slot++)
    if (works(hero, slot) && same_name(hero->gear[slot]->set, set)) count++;
  return count;
}

static int holds(const struct eq_hero *hero, int when)
{
  switch (when) {
  case EQ_DAY: return !hero->night;
  case EQ_NIGHT: return hero->night;
  case EQ_WOUNDED: return hero->wounded;
  default: return 1;
  }
}

/* Of the effects with one group, statistic and kind, the highest wins, and the first in a tie. */
static int is_beaten(const struct eq_hero *hero, const struct eq_active *found, int count, int i)
{
  const struct eq_effect *effect = effect_of(hero, found[i]);
  int j;

  for (j = 0; j < count; j++) {
    const struct eq_effect *rival = effect_of(hero, found[j]);

    if (rival->stat != effect->stat || rival->kind != effect->kind) continue;
    if (!same_name(rival->group, effect->group)) continue;
    if (rival->amount > effect->amount || (rival->amount == effect->amount && j < i)) return 1;
  }
  return 0;
}

int eq_select(const struct eq_hero *hero, struct eq_active active[EQ_MAX_ACTIVE])
{
  struct eq_active found[EQ_MAX_ACTIVE];
  int slot, i, found_count = 0, count = 0;

  for (slot = 0; slot < EQ_SLOTS; slot++) {
    const struct eq_item *item = hero->gear[slot];
    int pieces;

    if (!works(hero, slot)) continue;
    pieces = count_pieces(hero, item->set);
    for (i = 0; i < item->effect_count; i++) {
      if (!holds(hero, item->effects[i].when) || item->effects[i].pieces > pieces) continue;
      found[found_count].slot = slot;
      found[found_count].index = i;
      found_count++;
    }
  }

  for (i = 0; i < found_count; i++)
    if (!is_beaten(hero, found, found_count, i)) active[count++] = found[i];
  return count;
}
