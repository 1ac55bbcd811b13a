// `stet accept` wrote this. Don't edit it (stet doc SCHEMAS).
stet 55
program src/main.stet

type ./from_deps/you_multiindex/multiindex.Saved<./src/main.Account> in json by std/format.Coded<std/jsonwalk.Format>
  sum -	0441e30dc39857903670d2a93376e8c7 read
  step 1 32200c06	-	20e2027632367e36	new

copy from_deps/you_multiindex/multiindex.stet	import
  import json { Json }

copy from_deps/you_multiindex/multiindex.stet	Id
  pub type Id<R> = distinct Int

copy from_deps/you_multiindex/multiindex.stet	Row
  pub data Row<R: Owned> { id: Id<R>, record: R }

copy from_deps/you_multiindex/multiindex.stet	Saved
  pub data Saved<R: Owned> { rows: List<Row<R>>, next_id: Id<R> = Id(1) }

copy from_deps/you_multiindex/multiindex.stet	Saved is Json
  Saved<R: Json> is Json { is_saved = true }

copy src/main.stet	import
  import json { Json }

copy src/main.stet	Account
  data Account is Json { email: Text }
