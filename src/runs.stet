// The routes for each scientist's runs.
import error
import json { Json }
import multipart
import streams
import server/attachments
import server/http { Accepted, Reply, Response, SignedIn }
import server/private_rows { Private }
import server/rules
import server/verbs { Verbs }
import ./access
import ./state { database, Label, Run }

// An export of one plate is a few kilobytes.
const max_upload_bytes = 1 << 20

pub fn add_routes(edit router: http.Router<Text>) {
  router.with(http.Options { max_body: max_upload_bytes }, group => {
    group.write("POST /runs", upload)
  })
}

data Uploaded is Json { id: Text }

fn upload(caller: SignedIn<Text>, form: multipart.Form) -> Response {
  file = error.check_field("export", form.file("export"), "is needed, as a file")
  file_name = label("export", file.header.client_file_name)
  name = label("name", form.fields.get("name") else file_name)

  var at: Size = 0
  attachments.create(
    rules.caller(caller),
    caller.id,
    database.upload_folder(),
    max_upload_bytes,
    () => streams.next_from(file.content, edit at),
    database,
    (state, tx, raw_export) => {
      id = tx.new_id()
      run = Run { name, uploaded_at: tx.now, raw_export, file_name }
      state.runs.insert(access.writer_for(tx).key(id), Private(tx.user_id, run))
      Accepted(Uploaded { id }).respond()
    },
  )
}

fn label(field: Str, text: Str) -> Label {
  error.check_field(field, Label.of(text), "has a name of over 200 characters")
}
