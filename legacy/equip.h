/* The game's equipment module, as it shipped. Saved characters depend on everything that it does,
 * so its bugs are left as they are. */
#ifndef EQUIP_H
#define EQUIP_H

#define EQ_MAX_EFFECTS 8
#define EQ_MAX_ACTIVE (EQ_SLOTS * EQ_MAX_EFFECTS)

enum {
  EQ_MIGHT, EQ_AGILITY, EQ_VIGOR, EQ_WIT,
  EQ_HEALTH, EQ_MANA, EQ_ATTACK, EQ_DODGE, EQ_DEFENSE,
  EQ_STATS
};

enum {
  EQ_WEAPON, EQ_SHIELD, EQ_HEAD, EQ_BODY, EQ_LEFT_RING, EQ_RIGHT_RING, EQ_AMULET, EQ_FEET,
  EQ_SLOTS
};

enum { EQ_FLAT, EQ_PERCENT };
enum { EQ_ALWAYS, EQ_DAY, EQ_NIGHT, EQ_WOUNDED };

struct eq_effect {
  unsigned char stat;
  unsigned char kind;
  short amount;         /* -999 to 999 */
  unsigned char when;
  unsigned char pieces; /* how many items of the set it needs */
  const char *group;    /* or NULL */
};

struct eq_item {
  unsigned char level;
  unsigned char two_handed;
  const char *set;      /* or NULL */
  unsigned char effect_count;
  struct eq_effect effects[EQ_MAX_EFFECTS];
};

struct eq_hero {
  unsigned char level;
  unsigned char might, agility, vigor, wit;
  unsigned char night, wounded;
  const struct eq_item *gear[EQ_SLOTS]; /* NULL if the slot is empty */
};

struct eq_active {
  unsigned char slot;
  unsigned char index;
};

/* Lists the hero's active effects in slot order, and returns how many there are. */
int eq_select(const struct eq_hero *hero, struct eq_active active[EQ_MAX_ACTIVE]);

/* Works out the hero's statistics from the active effects. */
void eq_stack(const struct eq_hero *hero, const struct eq_active *active, int count,
              unsigned char sheet[EQ_STATS]);

#endif
