#include <string.h>
#include "equip.h"

static int same_name(const char *a, const char *b)
{
  return a && b && strcmp(a, b) == 0;
}

static const struct eq_effect *effect_of(const struct eq_hero *hero, struct eq_active active)
{
  return &hero->gear[active.slot]->effects[active.index];
}

/* An item works if the hero has its level. A working two-handed weapon shuts off the shield. */
static int works(const struct eq_hero *hero, int slot)
{
  const struct eq_item *item = hero->gear[slot];

  if (!item || item->level > hero->level) return 0;
  if (slot == EQ_SHIELD && works(hero, EQ_WEAPON) && hero->gear[EQ_WEAPON]->two_handed) return 0;
  return 1;
}

static int count_pieces(const struct eq_hero *hero, const char *set)
{
  int slot, count = 0;

  for (slot = 0; slot < EQ_SLOTS; slot++)
    if (works(hero, slot) && same_name(hero->gear[slot]->set, set)) count++;
  return count;
}

static int holds(const struct eq_hero *hero, int when)
{
  switch (when) {
  case EQ_DAY: return !hero->night;
  case EQ_NIGHT: return hero->night;
  case EQ_WOUNDED: return hero->wounded;
  default: return 1;
  }
}

/* Of the effects with one group, statistic and kind, the highest wins, and the first in a tie. */
static int is_beaten(const struct eq_hero *hero, const struct eq_active *found, int count, int i)
{
  const struct eq_effect *effect = effect_of(hero, found[i]);
  int j;

  for (j = 0; j < count; j++) {
    const struct eq_effect *rival = effect_of(hero, found[j]);

    if (rival->stat != effect->stat || rival->kind != effect->kind) continue;
    if (!same_name(rival->group, effect->group)) continue;
    if (rival->amount > effect->amount || (rival->amount == effect->amount && j < i)) return 1;
  }
  return 0;
}

int eq_select(const struct eq_hero *hero, struct eq_active active[EQ_MAX_ACTIVE])
{
  struct eq_active found[EQ_MAX_ACTIVE];
  int slot, i, found_count = 0, count = 0;

  for (slot = 0; slot < EQ_SLOTS; slot++) {
    const struct eq_item *item = hero->gear[slot];
    int pieces;

    if (!works(hero, slot)) continue;
    pieces = count_pieces(hero, item->set);
    for (i = 0; i < item->effect_count; i++) {
      if (!holds(hero, item->effects[i].when) || item->effects[i].pieces > pieces) continue;
      found[found_count].slot = slot;
      found[found_count].index = i;
      found_count++;
    }
  }

  for (i = 0; i < found_count; i++)
    if (!is_beaten(hero, found, found_count, i)) active[count++] = found[i];
  return count;
}

/* Percentages are taken of "plain", which leaves out other percentages so they don't compound. */
static unsigned char stack(const struct eq_hero *hero, const struct eq_active *active, int count,
                           int stat, unsigned char start)
{
  unsigned char plain = start, value = start;
  int i;

  for (i = 0; i < count; i++) {
    const struct eq_effect *effect = effect_of(hero, active[i]);

    if (effect->stat != stat) continue;
    if (effect->kind == EQ_FLAT) {
      plain += effect->amount;
      value += effect->amount;
    } else {
      value += plain * effect->amount / 100;
    }
  }
  return value;
}

void eq_stack(const struct eq_hero *hero, const struct eq_active *active, int count,
              unsigned char sheet[EQ_STATS])
{
#define STACK(stat, start) sheet[stat] = stack(hero, active, count, stat, start)
  STACK(EQ_MIGHT, hero->might);
  STACK(EQ_AGILITY, hero->agility);
  STACK(EQ_VIGOR, hero->vigor);
  STACK(EQ_WIT, hero->wit);
  STACK(EQ_HEALTH, sheet[EQ_VIGOR] * 3 / 2 + sheet[EQ_MIGHT] / 2);
  STACK(EQ_MANA, sheet[EQ_WIT] * 3 / 2 + sheet[EQ_VIGOR] / 4);
  STACK(EQ_ATTACK, sheet[EQ_MIGHT] * 3 / 4 + sheet[EQ_AGILITY] / 4);
  STACK(EQ_DODGE, sheet[EQ_AGILITY] / 2 + sheet[EQ_WIT] / 4);
  STACK(EQ_DEFENSE, sheet[EQ_DODGE] / 2 + sheet[EQ_VIGOR] / 4);
#undef STACK
}
