// The steps that the tests of the whole server share. Its simulated clock starts on 2027-03-01.
import server/scenarios { TestClient, anonymous, as_user }
import ./helpers { sample_with }
import ./main

pub fn with_server(scene: fn()) {
  settings = ["UNDERWRITER_NAME=una", "UNDERWRITER_PASSWORD=una password"]
  scenarios.run(main.main, settings: settings, scene)
}

pub fn sign_up(name: Str) -> TestClient {
  as_user(name).with_login(anonymous().post("/join", "name={name}&password={name}+password", :form))
}

pub fn log_in(name: Str) -> TestClient {
  as_user(name)
    .with_login(anonymous().post("/login", "name={name}&password={name}+password", :form))
}

pub fn underwriter() -> TestClient { log_in("una") }

// Publishes the sample table with these edits, and returns its id.
pub fn publish_sample(edits: [(Str, Str)] = []) -> Text {
  underwriter().post("/rate-tables", sample_with(edits)).text_at("id")
}
