#!/bin/sh
# Gives a copy of the project a second function that saves an edition, and a route that uses it to
# republish an old edition's rows. That would claim a combination that has since failed, so the copy
# mustn't be proved. Run this from the project's top, once `stet prove` passes there.
set -eu
copy=$(mktemp -d)
trap 'rm -rf "$copy"' EXIT
cp -R package.stet proofs saved src test "$copy"
cd "$copy"

cat >> src/editions.stet <<'END'

pub fn Editions.reissue(edit self, step: Succession, published: Stamp) {
  claim if (old self).is_unbroken() { @is_unbroken() }

  if step.before != @current_rows() { panic("the notices were written for another edition") }
  edition = Edition { rows: step.after, notices: step.notices, published }
  @by_number.insert(@latest_number() + 1, Frozen.of(edition))
}
END

cat >> src/publishing.stet <<'END'

fn roll_back(caller: SignedIn<Text>, request: Request, number: Int) -> Response {
  database.write(request, caller, (state, tx) => {
    access.permit(state, tx.user_id, :approve)
    earlier = error.found(state.editions.by_number.get(number))
    step = withdrawals.Succession(state.editions.current_rows(), earlier.rows, []) catch _ {
      fail error.conflict("that would withdraw something")
    }

    state.editions.reissue(step, access.stamp(tx))
    http.empty(204)
  })
}
END

sed -i.bak '/group.write("POST \/editions", publish)/a\
    group.write("POST /editions/:number/again", roll_back)' src/publishing.stet

stet check
if stet prove --thorough > report 2>&1 || ! grep '^src/main.stet:.*not proved' report; then
  cat report
  echo "FAILED: the claim in src/main.stet didn't stop a route that republishes old rows"
  exit 1
fi

echo "passed: a route that republishes old rows isn't proved"
