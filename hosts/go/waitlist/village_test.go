package waitlist

import (
	"bytes"
	"encoding/json"
	"errors"
	"reflect"
	"testing"
)

var usual = Policy{ReplyDays: 14, RefusalLimit: 2, Penalty: BackOfLine}

func must[T any](value T, err error) T {
	ok(err)
	return value
}

func ok(err error) {
	if err != nil {
		panic(err)
	}
}

func equal[T any](t *testing.T, got, want T) {
	t.Helper()
	if !reflect.DeepEqual(got, want) {
		t.Fatalf("got  %+v\nwant %+v", got, want)
	}
}

func fails(t *testing.T, got, want error) {
	t.Helper()
	if !errors.Is(got, want) {
		t.Fatalf("got error %v, want %v", got, want)
	}
}

func empty(t *testing.T) *Village {
	v := must(New(usual))
	t.Cleanup(v.Close)
	ok(errors.Join(v.AddKind("cottage"), v.AddKind("flat"), v.AddFeature("step-free"), v.AddFeature("pets")))
	return v
}

func TestSaveAndLoad(t *testing.T) {
	saved := must(empty(t).Save())
	loaded := must(Load(saved))
	defer loaded.Close()
	equal(t, must(loaded.Save()), saved)

	for _, damaged := range [][]byte{nil, []byte("{}"), []byte("\xff"), saved[:len(saved)-1]} {
		_, err := Load(damaged)
		fails(t, err, ErrBadSave)
	}
}

func TestAPolicyReachesTheLibraryUnchanged(t *testing.T) {
	for policy, want := range map[Policy]string{
		{ReplyDays: 9, RefusalLimit: 5, Penalty: Removal, SilenceCounts: true}:             `{"reply_days":9,"refusal_limit":5,"penalty":"removal","silence_counts":true,"skips_unmet_needs":false}`,
		{RefusalLimit: 1, Penalty: Suspension, SuspensionDays: 400, SkipsUnmetNeeds: true}: `{"reply_days":0,"refusal_limit":1,"penalty":{"suspension":400},"silence_counts":false,"skips_unmet_needs":true}`,
	} {
		v := empty(t)
		ok(v.SetPolicy(policy))
		var saved struct{ Policy json.RawMessage }
		ok(json.Unmarshal(must(v.Save()), &saved))
		equal(t, string(saved.Policy), want)
	}
}

func TestAnEditedSaveIsRejected(t *testing.T) {
	v := sample(t)
	ok(v.OpenVacancy("c1", "cottage", "step-free"))
	must(v.MakeOffers(day(10)))
	saved := must(v.Save())
	for from, to := range map[string]string{
		`"features":["step-free","pets"],`: ``,
		`"needs":["step-free"]`:            `"needs":["moat"]`,
		`"reply_by":"2020-01-25"`:          `"reply_by":"2020-01-10"`,
		`"turned_down_by":[]`:              `"turned_down_by":["ann"]`,
		`"skipped":[]`:                     `"skipped":null`, // As Go writes a nil slice.
	} {
		equal(t, bytes.Count(saved, []byte(from)), 1)
		_, err := Load(bytes.Replace(saved, []byte(from), []byte(to), 1))
		fails(t, err, ErrBadSave)
	}
}

func TestABadArgumentDoesNotLoseTheList(t *testing.T) {
	v := empty(t)
	before := must(v.Save())
	fails(t, v.AddKind("\xff"), ErrInvalidArgument)
	for _, policy := range []Policy{
		{},
		{RefusalLimit: 1, ReplyDays: -1},
		{RefusalLimit: 1, Penalty: -1},
		{RefusalLimit: 1, Penalty: 4},
		{RefusalLimit: 1, Penalty: Suspension, SuspensionDays: -1},
		{RefusalLimit: 1, Penalty: Removal, SuspensionDays: 30},
	} {
		fails(t, v.SetPolicy(policy), ErrInvalidArgument)
		_, err := New(policy)
		fails(t, err, ErrInvalidArgument)
	}
	equal(t, must(v.Save()), before)
}

func TestAClosedListRefusesCalls(t *testing.T) {
	v := empty(t)
	v.Close()
	fails(t, v.AddKind("villa"), ErrClosed)
}

func TestRunningOutOfMemoryClosesTheList(t *testing.T) {
	v := empty(t)
	v.heap.limit = 1 << 20
	fails(t, v.AddKind(string(make([]byte, 2<<20))), ErrLost)
	fails(t, v.AddKind("villa"), ErrClosed)
}
