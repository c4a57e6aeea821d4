test "a saved try that no player could have made can't be read" {
  damaged = each(
    "",
    `{}`,
    `{"marks":[300`,
    `{"marks":[300]}`,
    `{"marks":[160],"is_finished":false}`,
    `{"marks":[481],"is_finished":false}`,
    `{"marks":[300.5],"is_finished":false}`,
    `{"marks":[300,null,300],"is_finished":false}`,
    `{"marks":[300,300,300,300,300,300],"is_finished":true}`,
    `{"marks":[300,300,300,300,300,300,300,300],"is_finished":false}`,
  )

  expect json.try_decode<FirstTry>(damaged) is none
}

expect json.try_decode<FirstTry>(`{"marks":[161,480],"is_finished":false}`)
  == FirstTry { marks: [161, 480], is_finished: false }
